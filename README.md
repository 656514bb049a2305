# Who Calls Whom What

Many languages make a subtitler choose a familiar or a formal word for "you", such as *tu* or *vous*, and characters switch as their relationships change. This page is a subtitle team's register of who says what to whom, and by which name, in every scene of a series.

A series editor records the characters, their groups and disguises, the scenes, and the *turning points* where a form of address or a name changes. From those, the page writes a guide for each episode's translator, and checks the subtitles that come back. It keeps the story's secrets, so that a name isn't used before the episode that reveals it.

## Starting it

It's a web page with no server, written in Stet. Run this, and open http://127.0.0.1:8080.

    stet run --watch

It opens on a made-up series, Hotel Meridian, in French and German. It has seven screens:

- **Look up** answers for any two people in any scene, and gives the rule behind each answer.
- **Timeline** has the turning points. If you drag one, it lists the subtitles that need another look.
- **Guides** has a sheet for each episode's translator, to print or download.
- **Subtitles** checks a line as you type it, or a whole episode from an SRT or WebVTT file.
- **Cast** has the characters, disguises, groups and names.
- **Scenes** has the order of airing and the order of the story.
- **Series** has the languages. It's also where you start your own series, save one to a file or open one.

## An example

This checks three subtitles of episode 2. Start from Hotel Meridian as it first opens, in French.

**First, look up a pair.** Look up opens on the scene "On the roof". Felix has just begun to say *tu* to Nora, and she still says *vous* and calls him Félix. Choose the scene "Laundry at dawn", and you'll see that she says *tu* by the next morning.

**Next, check a file.** Save these lines as roof.vtt, in UTF-8.

```
WEBVTT

33:41.000 --> 33:43.000
<v Felix>Attention, Nora, tu vas tomber !

34:10.000 --> 34:12.000
<v Nora>Tu as froid, Félix ?

35:00.000 --> 35:02.000
Anton est vivant.
```

Under Subtitles, press **Check a file**. Pick "Episode 2: Room Nineteen", and choose the file. The check says:

> 2 new, 0 reworded, 0 retimed, 1 unchanged and 4 missing. 1 needs a pair. The file has 1 spoiler.

- The subtitle at 35:00 is a Spoiler, because the audience doesn't learn the name Anton until episode 4. The file doesn't say who speaks, so change "Needs a pair" to "Felix → Nora".
- The one at 34:10 is a Wrong form, because Nora still says *vous* on the roof.
- The one at 33:41 was already logged, and it agrees with the guide.

The four missing subtitles are logged for episode 2, but aren't in this short file. Leave their box unticked, so that they stay, and press **Save**. The figures now show 17 subtitles logged, of which 12 agree and 5 are to fix.

**Last, read the list to fix.** Under Guides, choose Episode 2. The sheet ends with this list, and so does its download.

```
To fix
  15:12  The Countess → Felix: Spoiler
  34:10  Nora → Felix: Wrong form
      “Tu as froid, Félix ?”
      The guide says vous, Félix.
  35:00  Felix → Nora: Spoiler
```

The Spoiler at 15:12 came with the sample. Neither Spoiler is quoted, since that would tell the translator the secret. One press of Undo takes the whole file back.

## The rules

A *pair* is a speaker and a listener. A name is a *secret* until the episode that reveals it, and a disguise is *masked* until the episode that tells the audience who wears it. A *working name* is what the team calls a person or a group.

### How two people speak

1. **Address runs one way.** A turning point has one speaker and one listener, each a person, a group or anyone. It gives a form, a name or both, in one language. Wherever a pair is shown, the arrow runs from the speaker to the listener, whatever their scripts. That includes menus and a guide's download, which has unseen marks of direction around a pair if either name runs from right to left or has no letters.
2. **Flashbacks follow story time.** So do joining a group, leaving it and seeing through a disguise. A turning point holds for the whole of its scene, and a subtitle's timecode says which scene it's in. A scene that's placed as it airs follows the last one of the present. One that's made a flashback or a flash-forward, in its form or by dragging it out of order, doesn't count as the present until it's put back. Among the rest, the present is the longest run that airs in the order that it happens.
3. **The closest rule wins.** The order is: two people; a person and a group; a person and anyone; two groups; a group and anyone; anyone and anyone. Among equals, the latest in the story wins. If that's a tie too, the one recorded last wins, and the page points out the clash. The form and the name are settled separately.
4. **A name is never recommended before the episode that reveals it.** This goes by the order of airing. The best name that's already known is recommended in its place, and the guide says that one is held back.
5. **A masked disguise is a separate person to everyone,** in both directions, for the form and the name, whoever has seen through it. Its own turning points apply, and its wearer's don't. From the episode that unmasks it, it counts as its wearer with anyone who has seen through it. What a character knows, they know in their own disguises too.

### How a subtitle is checked

6. **A slip can be marked as on purpose, but a Spoiler can't.** A slip is a Wrong form, a Wrong name or Two forms. A subtitle is a Spoiler if it has a secret name in its words or is logged with one, or if it's logged as calling a masked disguise by its wearer's name. That shows at once, even if it addresses nobody, and the sentence under its verdict names every secret in it.
7. **A subtitle with signs of two forms doesn't agree until someone picks one.** It's Two forms, which counts as To fix, unless it's marked as on purpose. A Spoiler, No scene or a Wrong name comes first. A file's check lists it, and it can be logged without a name. If its language then drops a sign, so that it's left with no name and no two forms, it's No rule.
8. **Forms, names and phrases are found as whole words, however they're wrapped.** Chinese, Japanese, Thai, Lao, Khmer and Burmese have no spaces, so they go by letters alone. There a line break or a space within a name counts for nothing, whether it's in the text or the spelling. Nor, in any script, does one after a name's own hyphen, or after the dot between its parts in Chinese or Tibetan. That holds in guides too. In a subtitle, a name is looked for as that language spells it today, and a secret in its original spelling too. A name that has capitals has to keep at least one, which tells Rose from a rose, and a capital may lack its accent.
9. **A name doesn't count within one of its harmless phrases,** such as Saint-Anton for Anton. A name's form lists them for each language. Within one, the name is neither a Spoiler nor taken as the name used, even once it's known. The same goes for a secret within a longer name that the audience knows, as that language spells it. A subtitle that's already logged keeps its name, and one that's logged as using a secret is still a Spoiler. A phrase is refused if it's only the language's own spelling of the name, whatever its capitals or the gaps that rule 8 ignores, and so is a respelling that would make it so. Such a phrase is dropped from a series that was saved with one. Guides ignore harmless phrases.
10. **An old spelling doesn't agree.** If a subtitle's text has the form's word or the name's spelling that it was logged with, and lacks today's, it's a Wrong form or a Wrong name until the text is corrected. So is one that has the longer wording from which today's was cut. One whose text never had that wording keeps its verdict, and so does one that the guide has no answer for.
11. **Typing gives the same form and name as pasting the finished text would.** Each follows a subtitle's text, and you can correct it. One that was picked by hand, or logged earlier, holds while the text shows the same form, or the same name, as it did then.
12. **A subtitle needs another look** when the guide's answer for it, or that answer's wording in its language, has changed since someone last looked, whichever edit did that. Only the parts that it uses count, so a new name doesn't affect a line that has none. It stays listed until it's saved again, it's marked as seen or the change is taken back.

### What a guide says

13. **A guide doesn't say who is under a masked disguise.** It leaves out a turning point's reason if that's about both the disguise and its wearer, as themselves or in another disguise. A reason is about the two people of its entry, and whoever it names. To name someone is to have their working name, or any spelling of one of their own names, with or without capitals. A guide doesn't say that anyone knows who the disguise is, or that its wearer's name is held back. Under an entry for the disguise, it says that two rules disagree without saying whose they are. Nor does it announce a new name for one of the two that names the other. Look up and Timeline are the editor's, and hide nothing.
14. **A reason, a title or a working name doesn't give a secret away unnoticed.** A guide leaves out a reason that has a secret name, in any spelling, with or without capitals. It holds back a scene's title just when it would leave out a reason with those words, counting it as about everyone in the scene. The heading is then "Scene 2", by its place in the episode. Working names, a group's included, and the titles of the series and the episode stay as typed. If one that a guide shows has a secret name, or links a disguise to its wearer too soon, a warning above the sheet quotes it. That warning isn't printed or downloaded.
15. **A guide ends with one entry for each of its subtitles to fix, and no others.** Those are the ones of its language and episode that count as To fix under Subtitles. The sheet, the print and the download have the same list, and leave it out if it's empty.
    - Every Spoiler that's saved with a pair is in it. So one in which a secret name counts can be logged with no form or name, typed or from a file, and is No rule if that name stops counting. One that has no pair, or that's left out, isn't logged.
    - The entries are in order of time, and within a second as Subtitles has them.
    - An entry has the time, the pair and the verdict. Its notes are the subtitle's words in quotation marks, if it has any, and the sentence under its verdict, without "Pick its form, or mark it as on purpose."
16. **The list to fix keeps the guide's secrets,** though an entry always keeps its time and its verdict. Subtitles shows the editor all of it.
    - A Spoiler's words are never quoted, since they may have the secret in a spelling that isn't found. Any other subtitle's words are left out just when a reason with those words would be.
    - A Spoiler's sentence is left out just when such a reason would be. So one that names a secret goes, and "The audience doesn't know who Mr Lark is yet." stays. The other sentences always stay, since they only have the guide's own answer or the language's forms.
    - A pair never tells who is under a disguise too soon. Someone in it may be absent from the subtitle's scene, yet be there as another self: their disguise, its wearer, or another of the wearer's disguises. While either of those two is masked, the entry has no pair and no notes, as in "24:20  Wrong form". This goes by the scene's cast under Scenes, so list a disguise there, and not its wearer.
    - Any other pair is shown as it was logged, and rule 14's warning covers its working names too.

### How a file is checked

17. **A file is refused if it has a line of times that can't be read,** with that line's number, or if it isn't UTF-8. A line of times is any line that has a whole time, such as `00:33:20,000` or `33:20.000`, at its beginning or straight after a `>`. So is one with just something like a time before `-->`. To be read, it has to begin with a time and then `-->`. A WebVTT note may have whole times in it.
18. **Each speaker's part is a subtitle of its own,** at the same time, without its opening dash. A new speaker begins at a WebVTT voice tag with a different name, or at a later line that starts with any kind of dash. `<br>` and `\N` begin lines too.
19. **A file's subtitles are matched one to one** with those logged for its language and episode, in three rounds. Words are the same if they differ only in spacing, in how an accent is encoded or in an opening dash. Ties go to the earlier.
    - First, one with the same second and words is *unchanged*, and stays exactly as it is.
    - Then one with the same words within five seconds is *retimed*, nearest first. Only its time changes, and it needs another look if that changes its answer.
    - Last, one at the same second is *reworded*, if the file has only one subtitle there and only one logged there is left. It keeps its pair, and is no longer on purpose. Its form and name are found afresh, though an old spelling that's still there stays wrong. If nothing is left to check, it's removed.
    - The file's others are *new*, if they have a form, a name or a secret. Logged ones with no match are *missing*. They're listed, and stay unless the editor ticks a box to remove them.
20. **A new subtitle's pair is filled in if just one fits.** It starts with the pairs of its scene. A voice tag keeps those whose speaker has that working name, whatever the capitals, and a disguise answers to its wearer's too. If other languages have logged subtitles at that second, and the file has only one there, only their pairs are kept. If exactly one is left, the row says where it came from. Otherwise the subtitle needs a pair, with any that are left offered first, and isn't logged without one. Where no scene with two people is on screen, any two people are offered. The editor can change any row's pair, which keeps a form that was picked by hand. Changing a subtitle's pair or rewording it counts as looking at it.
21. **A subtitle that's left out stays out until its words change or it's given a pair.** That's saved with the series, and removes the subtitle if it was logged.
    - It's matched like a logged one, and counted as unchanged, retimed or reworded. Once it's reworded, its pair is found as a new one's is.
    - It's never missing, counts in none of the four figures under Subtitles, and blocks no removal.
    - One that has a pair, and no secret or anything else to check for that listener, is saved as left out. So "Où est Clara ?", said to someone else, isn't new each time.
22. **A secret in a file is always shown and counted as a Spoiler,** even in a subtitle that's unchanged or left out. Calling a disguise by its wearer's name takes a listener, so that isn't a Spoiler in one that's left out. "Limits" says where a secret isn't found.
23. **A file changes nothing until Save is pressed, and one Undo takes it all back.** It changes nothing outside its language and episode, and removes no subtitle that the check didn't list.
    - The check counts the new, reworded, retimed, unchanged and missing, those that need a pair, and the spoilers.
    - It lists spoilers first, then the others to fix, then those that need a pair, then the rest, each in order of time. A reworded row shows its old words too. Rows don't move while the editor answers, and Save stays in view.
    - If another tab changes the series, the check follows it. A tick counts only for the list of the missing that it was given to.
24. **Checking a file again, straight after saving it, finds nothing to change.** To that end, of two subtitles with the same second and words, one whose pair would be filled in is matched first, even if it's the later. And removing the missing also forgets one that's left out, if it would then be the only one at a second where the file has other words. The check says so under the box.

### How the series is kept

25. **Nothing is left dangling.** A character, a group or a language takes what belongs to it when it's removed, after a question if that includes a disguise, a name, a turning point or a subtitle. A scene, an episode, a name or a form that something depends on can't be removed, and nor can a group or a character while one of their names is used for someone else.
26. **The series is saved in the browser, and a team passes it around as a file.** Opening one replaces what's there, so two people's edits aren't merged. Undo goes back 50 steps, until the page is reloaded or another tab makes a change.
27. **The page warns before work is lost.** Escape, Back and a reload ask before they take away a half-filled form. If another tab has changed or removed a form's entry, the first Save says so, and the second replaces that change, unless the entry is a scene that was removed. While the latest edit is neither stored in the browser nor saved to a file, every screen says so, with a button that saves the file, and reloading or closing asks first. If another tab stores an edit meanwhile, a file is the only way to keep this tab's.

## What's proved

These hold for every series that the page can have open, apart from running out of memory. They're about the functions behind the page, and none says what it draws. Three gaps run through them:

- **Finding words is mostly only tested.** "Found" below relies on a search that can miss what a reader would see. That search is proved to end without a panic, to try every place, and to find a text that's just the phrase, unless that's blank.
- **A subtitle's form and name are those that it was logged with.** That they fit its words isn't proved. Only secret names, old spellings and, if it has no form, signs of two are looked for each time.
- **Each name is secret or known by itself,** even if it contains another.

**The answer** has its claims in precedence_promises.stet, address_promises.stet and explaining.stet.

- For any two people, the form and the name each come from the turning point that wins by rule 3, with groups and disguises as rules 2 and 5 have them. There's none just when no turning point offers one.
- Until a disguise is unmasked, who has seen through it changes no answer. While it's masked, or still fools someone, adding or changing a turning point for its wearer changes nothing between the disguise and that person.
- No name is recommended before the episode that reveals it. A disguise is never given its wearer's name while it's masked, or by someone whom it fools.
- Look up warns of a clash just when there is one, and names the rule that wins and one that ties with it and disagrees.

**An edit that's accepted** has its claims in edits.stet, edit_promises.stet, footprint_promises.stet and wholeness_promises.stet.

- Saving, moving or removing one person's turning point changes nothing in how anyone else speaks, apart from that person's own disguises. No turning point changes anything in another language, or in a scene that's set before both its old place and its new one.
- Each edit stores what it was given, and a removal takes just what belongs to the thing removed. Everything else stays, in the same order. Where a scene goes when it's placed as it airs is only tested.
- Nothing is left dangling, and no two entries of a kind share an id. That's checked on every edit and every file that's opened, which is refused otherwise. What's proved is that the check misses nothing.
- The series that's previewed while a turning point is dragged is the one that saving it gives.

**Another look** has its claims in looks.stet, edits.stet and edit_promises.stet.

- A move affects exactly the subtitles whose answer it changes. Those that need another look are exactly those whose answer, or its wording, differs from the one that they remember. A language's list has all of its own, in the order that they air.
- Only saving subtitles, marking them as seen and opening another series change what one remembers.
- Saving a subtitle in its form, or marking some as seen, takes just those off the list. Marking changes no verdict. Saving changes no other subtitle's verdict, and saving one without a change keeps its own.

**A verdict** has its claims in verdicts.stet, spoilers.stet, old_spellings.stet and spotting.stet.

- A subtitle is judged by the scene of its episode that started last, at or before its timecode.
- It's a Spoiler, on purpose or not, just when it's logged with a secret name, it's logged as calling a masked disguise by its wearer's name, or a secret name is found in its words, translated or in the original. One that's found doesn't count within a harmless phrase or a longer known name, or if the language spells a known name the same way.
- Otherwise it's a Wrong form or a Wrong name just when it differs from an answer that the guide has, and isn't marked as on purpose.
- It's Two forms just when it's logged with no form, signs of two are found in it, it isn't on purpose, and it isn't a Spoiler, No scene or a Wrong name. The search never picks one of two forms by itself. Rule 7 is proved only that far, so one that has a form is never Two forms, even if the page filled that in.
- It agrees just when it's in a scene, is no Spoiler, and is logged with a form or a name, each as the guide words it. It doesn't agree if it has no form and signs of two are found, or if an old spelling that it was logged with is found in place of the guide's.

**A file's check** has its claims in file_check.stet, file_promises.stet, matching.stet, speakers.stet and footprint_promises.stet. Reading the file isn't proved, so they cover just what was read from it.

- Each subtitle in which a secret name is found, and counts, has a row of its own that's a Spoiler however it's matched or answered. One with two forms has a row too. The rows are in rule 23's order, and answering moves none.
- Saving a file changes nothing outside its language and episode. That's checked on every save, which is refused otherwise. What's proved is that the check misses nothing.
- It removes no logged subtitle, apart from those that a row marks for removal and, if the box is ticked, those listed as missing. One that it neither saves nor removes changes at most its time. Which are listed as missing, and which rows save, retime or remove theirs, is only tested.
- Matches are one to one. Each has the same words within five seconds, or the same second where the file has no other. No two with the same words within five seconds are both left over. The rest of rule 19 is only tested.
- The pairs that are left for a subtitle are just those of its scene that fit its voice tag and the other languages. Which names are alike is only tested.

**A guide** has its claims in guide.stet, guide_promises.stet, secrecy_promises.stet, fixes.stet and giveaways.stet. Here a text *tells a secret* if a secret name is found in it, or if it's found to be about both a masked disguise and its wearer, as rules 13 and 14 have it.

- A guide has each scene of its episode once, in the order that they air. Each has an entry for every two people in it, both ways, with their answer.
- "Last time" is their answer in the last scene of the present that aired before and had them both, and it's given just when that differs. Which scenes count as the present is only tested.
- No answer, "last time" or "The guide says" has a name before its episode, or a wearer's name for a masked disguise.
- A reason is shown just when its turning point begins in that scene and settles the form or the name, and it tells no secret. Every other note in a scene is a warning in fixed words. Under a masked disguise, a warning names nobody but the entry's two people, as they appear, and none says that it has been seen through.
- A scene's heading is its title just when that tells no secret. Each name that the episode reveals is announced, unless it's found to link a disguise to its wearer too soon.
- The editor is warned of the series' title, the episode's title or the working name of someone in an entry just when it tells a secret. That the working names in announcements and notes are looked at too is only tested.
- The list to fix has one entry for each logged subtitle of its language and episode that's a Spoiler or a slip, and no others, in order of time and with that subtitle's time and verdict. A Spoiler is never refused for lacking a form and a name. The order within a second is only tested, and so is that a file's Spoiler is saved once it has a pair.
- An entry's pair, words and sentence are each left out just as rule 16 says. No quotation or Spoiler's sentence tells a secret. A sentence's wording is only tested, including that "The guide says" gives the guide's answer for that subtitle.

## What's only tested

- **Which edits are accepted** is tested, since the proofs would allow any of them to be refused. Random edits of every kind build a series from nothing and take it apart again, with several languages, groups and disguises. A plain model says which are refused and what's left, and gives each answer, each verdict, the list for another look and each entry of a guide's file. Tests also see that a series reads back from its own file.
- **A guide's warnings and its text** are tested. It warns of a clash, of a name that's held back and until when, and of who has seen through an unmasked disguise. Who has seen through a masked one changes nothing else in it. The sheet, the print and the download have the same list to fix, with up to 301 entries, and the download's list is compared with a plain model.
- **What counts as a match in a text** is tested, and so is which form and name a subtitle is logged with, that no name is taken from within a harmless phrase, and which secrets a Spoiler's sentence names. Names in each script of rule 8 are wrapped at random.
- **A pair's arrow** is compared with a small model of how text in two directions is drawn.
- **Typing a subtitle** is compared with pasting it, with random texts and picks.
- **Checking a file again** is tested to find nothing to change. So is which of its subtitles are logged, and with which pairs. Random versions of a file, with random answers, are saved one after another, compared with a plain model and checked again.
- **Reading a file** and telling its speakers apart are tested, with every single slip in a line of times.
- **Everything that the page draws** is only tested, and the example above is one of those tests. They cover the edit that each form makes, the questions before a removal and before a form is left, Undo, saving in the browser, the warning when that fails, and two tabs at once. Two tests work on a series of 600 scenes and 3,000 subtitles, and one of them checks a file of 1,500. Another saves a file of 1,500, and then retimes it.

## Limits

**A secret can pass unnoticed** in these ways:

- It isn't found in a subtitle without its capitals, inflected, or in a former or another language's spelling. If it's inflected or in a former spelling, a guide may then quote it.
- It isn't found if it's split at any other place than rule 8 gives, as in "An-" and "ton" on two lines. Korean has spaces, so it's taken to wrap only at them.
- Some markup in a file hides it: a ruby reading between its letters, or the hard space `\h` just before it. That's a known bug.
- A Spoiler that has no pair, or that's left out, shows in its file's check and not in the guide. One that an earlier version of the page left out, for addressing nobody, stays out until it's given a pair.
- Unmasking a disguise is a Spoiler only if the subtitle is logged as calling it by its wearer's name. So "Clara ! Pardon, Monsieur Lark." agrees, and so does telling someone else who he is, or calling one disguise by the name of the wearer's other one.
- A known name that contains a secret, such as "Monsieur Anton", is recommended with no warning.
- A reason, a title or a working name that tells a secret in other words, such as "He is really the Countess's daughter", isn't caught. Guides also show a disguise's own revealed names as they were typed, so keep secrets out of those.
- A list to fix can hint at a disguise. It may quote Mr Lark's "Merci, Mère.", or say "The audience doesn't know who Mr Lark is yet." at a time where the translator will find "Merci, Clara."

**A slip can pass unnoticed** in these:

- A subtitle with two names is logged with the longer.
- The ready-made languages lack some everyday signs, such as Russian's твои and Hindi's आपके. A subtitle with only those goes unchecked until they're added under Series.
- A name or a sign that's added later isn't looked for in what's already logged, unless the name is a secret or the subtitle has no form. So one that comes to have signs of two forms can go on agreeing, against rule 7, which is a known bug. And one that calls a disguise by a name that its wearer is given later is no Spoiler.
- A former spelling isn't wrong in a new subtitle. It's just not found as a name. A respelling that was made before the page kept track of them isn't noticed.
- Any rewording in a file, even of a comma, drops a form or a name that was picked by hand, and its row doesn't say so.
- A reworded subtitle keeps its pair, even if its voice tag now names someone else.
- An episode's last scene never ends. So a file whose times start at 10:00:00 is judged wholly by that scene, with no warning.
- A file in the wrong language isn't noticed. It rewords or removes the subtitles that share its seconds, and only their rows say so. If another tab removes the language during a check, the file is checked as the first language that's left.
- A scene can be removed without a question though it has subtitles. They fall into the scene before, and need another look only if their answer changes.
- A scene that comes back into order because its neighbor is dragged, or its start is changed, stays a flashback or a flash-forward. "Last time" is then wrong, and a new scene after it can get the wrong forms. That's a known bug.
- If the only scene of the present is placed as it airs, it goes to the start of the story, even ahead of a flashback.

**Either can be lost with a mistyped line of times,** which is noticed only if one of its two times is whole, as rule 17 says. One with slips in both its start and its end, or in both its start and its `>`, or with no thousandths of a second, may be read as words. Its subtitle is then dropped, or joined to the one before. The other way round, a line of words that begins with a whole time gets its file refused.

**The page has these other limits:**

- A subtitle that's both reworded and retimed, or reworded while it shares its second, is new, and its old version is missing.
- The search for words knows no grammar. So a plural *vous* looks formal, "rendez-vous" counts as *vous*, and a name for Anyone, such as Monsieur, counts within someone else's name.
- Undo during the drag of a language's only turning point panics, and the page says "Something went wrong." Nothing is lost, and Redo works. That's a known bug.
- Saving again doesn't bring back a scene that another tab removed, though the form says that it will. That's a known bug.
- A printed guide has the page's top bar.
- Some steps took over ten seconds with 150 people and 20,000 subtitles. With 60 people and 8,000 subtitles, each took under two.
- The browser has room for about 5 MB, and one that's killed can lose recent saves.
- Stet's pages are experimental, and this one has been tried only in Chromium.
- The mark that shows that Timeline and Look up scroll needs a browser with CSS scroll-state queries, such as Chromium. Others show just their scrollbars.

## The code

    stet test       # needs Node 22.15 or later, and Chromium
    stet prove
    stet release    # writes a site for any static host to site/dist

It's all in site/src. The views are in app.stet, screens/, forms/ and parts/. The open series and Undo are in register.stet, and Hotel Meridian is in sample/. The plain functions and their claims are in rules/:

| Subject | Files in rules/ |
|-|-|
| The series and its edits | series, edits, soundness, series_file, languages, timecode |
| How two people speak | address, identity, explaining, chronology, lanes |
| What a subtitle uses | spotting, usage, typing, old_spellings |
| How it's judged | verdicts, spoilers, remarks, looks |
| Guides | guide, fixes, giveaways, guide_text |
| A file's check | cues, matching, speakers, file_check |
| What things are called | words |

- Nothing runs in a file whose name ends in `_promises`. It has only spec functions and proofs.
- A spec function whose name ends in `_spec` restates the function of that name, as `has_aired_spec` does `has_aired`. They're kept separate so that one slip can't change both.
- A test file whose name ends in `_model` has a plain model of one subject. The models of the advice, the verdicts, the guides and the edits are tried on what random_edits.tests draws, and the first three on small_edits.tests too.
- The page's tests share their steps in page_steps.tests, and the rules' tests share a small series in helpers.tests.

The page uses Stet's look, data table, sortable list and dragging, undo, uploads, icons, avatars, dialogs, toasts, tabs, tooltips, shortcuts and MultiSelect. It does without them in these places:

- The two grids under Look up, the rows of a file's check and a guide's list to fix don't use extra/data_table. The grids are cross-tabulations, with no records to sort or filter. The rows are a form's fields in a fixed order, in which a spoiler mustn't be hidden. The list has to match its download.
- A reworded subtitle doesn't use extra/diff_view, which is made for documents and files. Its row just quotes the old words.
- The timeline uses just the dragging of extra/sortable, since a turning point moves to a scene, and not to a place in a list.
- A name's harmless phrases don't use MultiSelect. It ends an entry at a comma, which a phrase may have, and the shorter phrase would excuse more than was meant.
- Single choices don't use widgets/menus or SearchableSelect. The options are plain text, which the browser's own select handles well, on a phone too.
