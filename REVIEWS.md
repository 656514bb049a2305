# Reviews

## 2027-01-09, of 22177a9

It found five bugs, each seen in the built page in Chromium. Every case starts from Hotel Meridian as it first opens, in French unless it says otherwise.

**What was tried.** Subtitle files with odd markup, line endings, encodings and times, and one joined to itself. Editing a subtitle, a name and a language after logging. Dragging a turning point, two tabs, Back, repeated Escapes, and replacing a series and getting it back. The print layout, and Save in a file's check at four window sizes. The downloaded guides of 40 random series were compared with a separate model: all 3,282 entries and 836 subtitles to fix matched, the sheet had the same list, and no secret name came early.

### Bugs, worst first

**1. A subtitle with a mistyped line of times is dropped, or joined to the one before, with no warning.** Check this file for episode 2. Its first arrow lacks a hyphen.

    1
    00:33:20,000 -> 00:33:22,000
    Anton, tu es là ?

    2
    00:33:58,000 --> 00:34:00,000
    Vous avez le vertige, Félix ?

- Right: the file is refused with the line's number, or 33:20 is a Spoiler. README.md says that a file is refused if it has a time that can't be read, and that a secret in a file is always shown.
- Seen: 33:20 has no row, and the check says "The file has 0 spoilers." The same happens with a good arrow and the start `00.33.20,000`, or `00:33:2O,000` with a letter O.
- Later in a file, it spoils a logged subtitle. Have 33:41 "Attention, Nora, tu vas tomber !" first, and the bad arrow on 33:58. Then 33:58 is missing, and 33:41 is reworded. Once that's saved, the guide lists it as Two forms, with “Attention, Nora, tu vas tomber ! 2 00:33:58,000 -> 00:34:00,000 Vous avez le vertige, Félix ?”

**2. Markup hides a secret that the viewer sees.** Add Japanese, with 君 and あなた, and spell Anton 安藤 in it. Check a WebVTT file for episode 2 with `<ruby>安<rt>あん</rt>藤<rt>どう</rt></ruby>は生きている。` at 33:10.

- Right: a Spoiler. The screen shows 安藤 with its reading above, in today's spelling, and a secret in a file is always shown. It's one without the ruby, and with one reading over both letters.
- Seen: no row, and "The file has 0 spoilers."
- Likewise, the SRT line `Vous connaissez M.\hAnton ?` gives 0 spoilers in French. `\h` is the hard space of the same markup as `\N` and `{\an8}`, which the page does read.

**3. Typing in a subtitle erases a form that was picked by hand, so a Wrong form comes to agree.** Log "Sortez, Félix !" from Nora to Felix at E3 05:00, with vous picked. It's a Wrong form. Edit it, type " Tenez." at the end a key at a time, and save.

- Right: it's still vous, and a Wrong form. Neither text has a sign of any form, and nobody changed the pick. That's the result if the same word is pasted.
- Seen: "Form used" turns to tu at "Te", and to None at "Ten". It's saved as Agrees, and leaves the guide's list to fix.

**4. A logged subtitle with signs of two forms agrees, though nobody picked one.** Log "Tu as le vôtre ?" from Nora to Felix at E3 05:00, from a file. Under Series, add "vôtre" to the other words for vous.

- Right: Two forms, by rule 11: "A subtitle with signs of two forms doesn't agree until someone picks one." The same words are that when they're logged afterwards at 05:10.
- Seen: it Agrees, needs no other look and isn't in the guide's list. Checking its file again says "Unchanged" and "Agrees".

**5. A scene that another tab has removed isn't kept by saving again.** Edit "The linen room", and change its title. Remove that scene in a second tab. Press Save in the first, which says "Save again to keep your version", and press it again.

- Right: the scene is back, as README.md says under "Using it". A character or a subtitle is saved at the second press.
- Seen: that press and the next say "That has been removed in the meantime." The field "In the story, it happens" has gone blank, and nothing points to it.

### For the owner to decide

These follow README.md, or it leaves them open, but each could hurt. All were tried.

1. **Should a guide list a Spoiler that can't be logged?** Check a file for episode 1 with 12:48 "Anton est vivant." The check shows a Spoiler, but saving removes the logged 12:48 and leaves the new one out. The guide then has no "To fix" at all, so the translator is never told. A slip whose row still needs a pair isn't listed either.
2. **Should a subtitle that unmasks a disguise in passing be a Spoiler?** In episode 2, "Clara ! Pardon, Monsieur Lark." to Mr Lark Agrees, as it's logged with the longer name. So does "Vous savez que Monsieur Lark est Clara ?" to the Countess.
3. **Should a new name be looked for in what's already logged?** Log "Merci à vous, Clarette." from Nora to Mr Lark at E2 22:00, and then give Clara the name Clarette. It still Agrees, though the same words logged now are a Spoiler.
4. **Should a known name that contains a secret bring a warning?** Give Felix the name "Monsieur Anton", and leave it known from the start, as its form begins. With a turning point that uses it, the guide for episode 1 has "Nora → Felix: vous, Monsieur Anton", and no warning.
5. **Should a voice tag overrule a reworded subtitle's pair?** `<v Felix>Vous restez ?` at E4 02:35 keeps Nora → Felix, and Agrees. Felix should say tu there, and the row doesn't mention the tag.
6. **Should a former spelling be wrong in a new subtitle?** Respell Mademoiselle Keller as "Mlle Keller". In a file that moves E1 01:35 to 01:45, "Vous êtes trempée, Mademoiselle Keller." is new, and Agrees.
7. **Should a secret count without its capitals, or inflected?** In episode 2, "Vous avez vu anton ?" Agrees. "Tu connais Antons Mutter ?" is just a Wrong form, and the guide quotes it.
8. **May the list to fix hint at a disguise?** The guide for episode 2 can have "Mr Lark → The Countess: Wrong name", with “Merci, Mère.” It can also have "The audience doesn't know who Mr Lark is yet.", at a time where the translator will find "Merci, Clara."
9. **Should a language have harmless phrases for its forms?** "J'ai rendez-vous à midi." from Felix to Nora at E2 34:02 is a Wrong form, and the guide asks the translator to fix it.
10. **Where does the only scene of the present go, when it's placed as it airs?** In a new series, add a scene, and a flashback just before it. Save the first "In the order that it airs". It moves to the start of the story, and the flashback becomes a flash-forward.
11. **How large a series has to be quick?** With 60 people, 500 turning points and 8,000 subtitles, each step took under 2 s. With 150, 1,500 and 20,000, which the browser still stores, the next scene under Look up took 11 s, and a save or an Undo under Subtitles 15 s.
