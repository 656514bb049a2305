# Reviews

## 2027-01-09, of 22177a9

It found five bugs, each seen in the built page in Chromium. Every case starts from Hotel Meridian as it first opens, in French unless it says otherwise.

**What was tried.** Subtitle files with odd markup, line endings, encodings and times, and one joined to itself. Editing a subtitle, a name and a language after logging. Dragging a turning point, two tabs, Back, repeated Escapes, and replacing a series and getting it back. The print layout, and Save in a file's check at four window sizes. The downloaded guides of 40 random series were compared with a separate model: all 3,282 entries and 836 subtitles to fix matched, the sheet had the same list, and no secret name came early.

### Bugs, worst first

**1. A subtitle with a mistyped line of times is dropped, or joined to the one before, with no warning.** Check this file for episode 2. Its first arrow lacks a hyphen.

    1
    00:33:20,000 -> 00:33:22,000
    Anton, tu es là ?

    2
    00:33:58,000 --> 00:34:00,000
    Vous avez le vertige, Félix ?

- Right: the file is refused with the line's number, or 33:20 is a Spoiler. README.md says that a file is refused if it has a time that can't be read, and that a secret in a file is always shown.
- Seen: 33:20 has no row, and the check says "The file has 0 spoilers." The same happens with a good arrow and the start `00.33.20,000`, or `00:33:2O,000` with a letter O.
- Later in a file, it spoils a logged subtitle. Have 33:41 "Attention, Nora, tu vas tomber !" first, and the bad arrow on 33:58. Then 33:58 is missing, and 33:41 is reworded. Once that's saved, the guide lists it as Two forms, with “Attention, Nora, tu vas tomber ! 2 00:33:58,000 -> 00:34:00,000 Vous avez le vertige, Félix ?”

**2. Markup hides a secret that the viewer sees.** Add Japanese, with 君 and あなた, and spell Anton 安藤 in it. Check a WebVTT file for episode 2 with `<ruby>安<rt>あん</rt>藤<rt>どう</rt></ruby>は生きている。` at 33:10.

- Right: a Spoiler. The screen shows 安藤 with its reading above, in today's spelling, and a secret in a file is always shown. It's one without the ruby, and with one reading over both letters.
- Seen: no row, and "The file has 0 spoilers."
- Likewise, the SRT line `Vous connaissez M.\hAnton ?` gives 0 spoilers in French. `\h` is the hard space of the same markup as `\N` and `{\an8}`, which the page does read.

**3. Typing in a subtitle erases a form that was picked by hand, so a Wrong form comes to agree.** Log "Sortez, Félix !" from Nora to Felix at E3 05:00, with vous picked. It's a Wrong form. Edit it, type " Tenez." at the end a key at a time, and save.

- Right: it's still vous, and a Wrong form. Neither text has a sign of any form, and nobody changed the pick. That's the result if the same word is pasted.
- Seen: "Form used" turns to tu at "Te", and to None at "Ten". It's saved as Agrees, and leaves the guide's list to fix.

**4. A logged subtitle with signs of two forms agrees, though nobody picked one.** Log "Tu as le vôtre ?" from Nora to Felix at E3 05:00, from a file. Under Series, add "vôtre" to the other words for vous.

- Right: Two forms, by rule 11: "A subtitle with signs of two forms doesn't agree until someone picks one." The same words are that when they're logged afterwards at 05:10.
- Seen: it Agrees, needs no other look and isn't in the guide's list. Checking its file again says "Unchanged" and "Agrees".

**5. A scene that another tab has removed isn't kept by saving again.** Edit "The linen room", and change its title. Remove that scene in a second tab. Press Save in the first, which says "Save again to keep your version", and press it again.

- Right: the scene is back, as README.md says under "Using it". A character or a subtitle is saved at the second press.
- Seen: that press and the next say "That has been removed in the meantime." The field "In the story, it happens" has gone blank, and nothing points to it.

### For the owner to decide

These follow README.md, or it leaves them open, but each could hurt. All were tried.

1. **Should a guide list a Spoiler that can't be logged?** Check a file for episode 1 with 12:48 "Anton est vivant." The check shows a Spoiler, but saving removes the logged 12:48 and leaves the new one out. The guide then has no "To fix" at all, so the translator is never told. A slip whose row still needs a pair isn't listed either.
2. **Should a subtitle that unmasks a disguise in passing be a Spoiler?** In episode 2, "Clara ! Pardon, Monsieur Lark." to Mr Lark Agrees, as it's logged with the longer name. So does "Vous savez que Monsieur Lark est Clara ?" to the Countess.
3. **Should a new name be looked for in what's already logged?** Log "Merci à vous, Clarette." from Nora to Mr Lark at E2 22:00, and then give Clara the name Clarette. It still Agrees, though the same words logged now are a Spoiler.
4. **Should a known name that contains a secret bring a warning?** Give Felix the name "Monsieur Anton", and leave it known from the start, as its form begins. With a turning point that uses it, the guide for episode 1 has "Nora → Felix: vous, Monsieur Anton", and no warning.
5. **Should a voice tag overrule a reworded subtitle's pair?** `<v Felix>Vous restez ?` at E4 02:35 keeps Nora → Felix, and Agrees. Felix should say tu there, and the row doesn't mention the tag.
6. **Should a former spelling be wrong in a new subtitle?** Respell Mademoiselle Keller as "Mlle Keller". In a file that moves E1 01:35 to 01:45, "Vous êtes trempée, Mademoiselle Keller." is new, and Agrees.
7. **Should a secret count without its capitals, or inflected?** In episode 2, "Vous avez vu anton ?" Agrees. "Tu connais Antons Mutter ?" is just a Wrong form, and the guide quotes it.
8. **May the list to fix hint at a disguise?** The guide for episode 2 can have "Mr Lark → The Countess: Wrong name", with “Merci, Mère.” It can also have "The audience doesn't know who Mr Lark is yet.", at a time where the translator will find "Merci, Clara."
9. **Should a language have harmless phrases for its forms?** "J'ai rendez-vous à midi." from Felix to Nora at E2 34:02 is a Wrong form, and the guide asks the translator to fix it.
10. **Where does the only scene of the present go, when it's placed as it airs?** In a new series, add a scene, and a flashback just before it. Save the first "In the order that it airs". It moves to the start of the story, and the flashback becomes a flash-forward.
11. **How large a series has to be quick?** With 60 people, 500 turning points and 8,000 subtitles, each step took under 2 s. With 150, 1,500 and 20,000, which the browser still stores, the next scene under Look up took 11 s, and a save or an Undo under Subtitles 15 s.

## 2027-01-09, of e4150a9

This second review looked where the first didn't. The code is the same, so the bugs and questions above still stand. It found four more bugs, each seen in the released page in Chromium. Every case starts from Hotel Meridian as it first opens, in French unless it says otherwise.

**What was tried.** Line breaks and spaces within names, right-to-left text, and the seven other ready-made languages. Dragging scenes and putting them back, Undo during a drag and under a form, and dragging by touch. Full storage, a damaged saved series, killing the browser's main process, and coming Back to a tab after another had edited. Series files that were cut short, empty or of another kind. Searching, sorting, filtering and paging Subtitles. A guide with 301 subtitles to fix, printed to PDF in dark mode, whose last page ends with the right one. A file of 1,500 subtitles, with up to 150 people. No stored edit was lost.

### Bugs, worst first

**1. A line break within a secret name hides it, and the guide then quotes it.** Add Chinese, with 你 and 您, and spell Anton 安东尼 in it. Have Anyone say 您 to Anyone. Check this file for episode 2, and give it the pair Nora → Felix.

    1
    00:33:10,000 --> 00:33:12,000
    你知道安东
    尼还活着吗？

- Right: a Spoiler, as it is on one line. Chinese can wrap between any two letters. README.md says that a match goes "by letters alone in a script that has no spaces", and that a secret in a file is always shown.
- Seen: "The file has 0 spoilers", and the row is just a Wrong form. Once it's saved, the guide for episode 2 has “你知道安东 尼还活着吗？”, with the name that's held back until episode 4. A subtitle with no form in it gets no row at all.
- A space does the same, either way round. In Japanese, the spelling 安藤 健 isn't found in 安藤健は生きている。, nor 安藤健 in 安藤 健は生きている。
- So does a break after a name's own hyphen. With the French spelling Jean-Antoine, the lines "Vous connaissez Jean-" and "Antoine ?" give 0 spoilers.

**2. With working names in a right-to-left script, the arrow points from the listener to the speaker.** Change Nora's working name to نورا and Felix's to فلیکس. Open the guide for episode 2, at "On the roof".

- Right: the arrow over "tu, Nora" runs from Felix to Nora. Address runs one way, and nothing else in an entry says who speaks.
- Seen: Nora is drawn on the left and Felix on the right, with → between them. So the sheet has Nora saying tu, and Felix saying vous. An entry with only one such name points the right way, on the same sheet.
- Pairs are reversed under "To fix", Timeline and Subtitles too, and Hebrew names do the same.

**3. A scene that's back in order stays a flash-forward, and a new scene then gets the wrong forms.** Under Scenes, drag "On the roof" above "A pianist checks in". Then drag "A pianist checks in" above it, so that the story is in just the order that it began in. Add a scene to episode 2 at 40:00 with Felix and Nora, "In the order that it airs".

- Right: the roof is in the present, since rule 2 sets it apart only "until it's put back". The new scene follows it, and has "Felix → Nora: tu, Nora", as it does without the two drags.
- Seen: the guide has "On the roof [Flash-forward]", though the roof is between the same two scenes in both orders. The new scene goes before it, and has "Felix → Nora: vous, Mademoiselle Keller". His "Tu viens ?" at 40:10 is a Wrong form.
- Even without the new scene, episode 3 begins with "Felix → Nora: tu, Nora (last time: vous, Mademoiselle Keller)", though last time he said tu.
- The roof is also a Flash-forward if, after the first drag, its start is changed to 18:00 so that the two orders agree.

**4. Undo during a drag can panic.** Add Spanish, choose it, and give it one turning point. Start to drag that under Timeline, press Ctrl+Z with the button still held, and move the pointer.

- Right: the drag ends, as its turning point has gone.
- Seen: "Something went wrong.", from the panic "a drag is always under the axis". Nothing is lost, and Redo works.

### For the owner to decide

These follow README.md, or it leaves them open, but each could hurt. All were tried.

1. **Should a file whose times start at 10:00:00 bring a warning?** Broadcast files often do. In episode 4, Nora's "Tu mens, Félix." is a Wrong form at 00:03:00. At 10:03:00 it Agrees, since the episode's last scene never ends.
2. **Should a small rewording keep a form that was picked by hand?** Log "Sortez, Félix !" from Nora to Felix at E3 05:00, with vous picked, which is a Wrong form. In a file with "Sortez, Félix." it Agrees, and its row doesn't say that the pick is dropped.
3. **Should a check notice a file in the wrong language?** With French chosen, check a German file for episode 1 with subtitles at 01:35 and 12:48. Saving removes both French ones, with no box ticked. Only their rows say so, and the summary has "2 reworded". If another tab removes French during a check, the French file is checked as German, and rewords the German subtitles.
4. **Should calling one disguise by the name of another be a Spoiler?** Give Clara a second disguise, The Nun, until episode 4. In episode 2, "Merci à vous, Monsieur Lark." to The Nun Agrees. Rule 9 keeps that link out of a guide.
5. **Should a name for Anyone count within someone else's name?** Add Monsieur, as Cast suggests. "Félix, vous avez vu Monsieur Lark ?" from Nora to Felix at E2 34:00 is a Wrong name. The guide asks the translator to fix it, with "The guide says vous, Félix."
6. **Does a subtitle depend on its scene, under rule 12?** "The empty safe" is removed without a question. Its subtitle from Inspector Roux to Felix falls into "Breakfast in the salon", which has neither of them, and needs no other look.
7. **Should the ready-made languages have all of their everyday signs?** Russian finds no form in "Где твои ключи?", nor Hindi in "आपके पास चाबी है?", so those go unchecked.
8. **Should a printed guide have the page's own controls?** Its first page has the language menu, Undo and Redo above the title.
