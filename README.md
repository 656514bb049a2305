# Who Calls Whom What

A register for a subtitle team, which says how any two characters address each other in any scene: *tu* or *vous*, and by which name. It's a web page with no server, written in Stet. Stet's pages are experimental, and this one has been tried only in Chromium.

    stet run --watch    # serves it at http://127.0.0.1:8080
    stet test           # needs Node 22.15 or later, and Chromium
    stet prove
    stet release        # writes a site for any static host to site/dist

## Limits

**A secret can pass unnoticed** in these ways:

- It isn't found in a subtitle without its capitals, inflected, or in a former or another language's spelling. If it's inflected or in a former spelling, a guide may then quote it.
- It isn't found if it's split at any other place than rule 13 gives, as in "An-" and "ton" on two lines. Korean has spaces, so it's taken to wrap only at them.
- Some markup in a file hides it: a ruby reading between its letters, or the hard space `\h` just before it. That's a known bug.
- A Spoiler that has no pair, or that's left out, shows in its file's check and not in the guide. One that an earlier version of the page left out, for addressing nobody, stays out until it's given a pair.
- Unmasking a disguise is a Spoiler only if the subtitle is logged as calling it by its wearer's name. So "Clara ! Pardon, Monsieur Lark." agrees, and so does telling someone else who he is, or calling one disguise by the name of the wearer's other one.
- A known name that contains a secret, such as "Monsieur Anton", is recommended with no warning.
- A list to fix can hint at a disguise. It may quote Mr Lark's "Merci, Mère.", or say "The audience doesn't know who Mr Lark is yet." at a time where the translator will find "Merci, Clara."

**A slip can pass unnoticed** in these:

- A subtitle with two names is logged with the longer.
- The ready-made languages lack some everyday signs, such as Russian's твои and Hindi's आपके. A subtitle with only those goes unchecked until they're added under Series.
- A name or a sign that's added later isn't looked for in what's already logged, unless the name is a secret or the subtitle has no form. So one that comes to have signs of two forms can go on agreeing, against rule 11, which is a known bug. And one that calls a disguise by a name that its wearer is given later is no Spoiler.
- A former spelling isn't wrong in a new subtitle. It's just not found as a name.
- Any rewording in a file, even of a comma, drops a form or a name that was picked by hand, and its row doesn't say so.
- A reworded subtitle keeps its pair, even if its voice tag now names someone else.
- An episode's last scene never ends. So a file whose times start at 10:00:00 is judged wholly by that scene, with no warning.
- A file in the wrong language isn't noticed. It rewords or removes the subtitles that share its seconds, and only their rows say so. If another tab removes the language during a check, the file is checked as the first language that's left.
- A scene can be removed without a question though it has subtitles. They fall into the scene before, and need another look only if their answer changes.
- A scene that comes back into order because its neighbor is dragged, or its start is changed, stays a flashback or a flash-forward. "Last time" is then wrong, and a new scene after it can get the wrong forms. That's a known bug.
- If the only scene of the present is placed as it airs, it goes to the start of the story, even ahead of a flashback.

**Either can be lost with a mistyped line of times,** which is noticed only if one of its two times is whole, as "Checking a file" says. One with slips in both its start and its end, or in both its start and its `>`, or with no thousandths of a second, may be read as words. Its subtitle is then dropped, or joined to the one before. The other way round, a line of words that begins with a whole time gets its file refused.

**Other limits:**

- A subtitle that's both reworded and retimed, or reworded while it shares its second, is new, and its old version is missing.
- A form or a name is found wherever it stands as whole words. So "rendez-vous" counts as vous, and a name for Anyone, such as Monsieur, counts within someone else's name.
- Undo during the drag of a language's only turning point panics, and the page says "Something went wrong." Nothing is lost, and Redo works. That's a known bug.
- Saving again doesn't bring back a scene that another tab removed, though the form says that it will. That's a known bug.
- A printed guide has the page's top bar.
- Some steps took over ten seconds with 150 people and 20,000 subtitles. With 60 people and 8,000 subtitles, each took under two.
- A killed browser can lose recent saves.
- The mark that shows that Timeline and Look up scroll needs a browser with CSS scroll-state queries, such as Chromium. Others show just their scrollbars.

## Using it

It opens on a made-up series, Hotel Meridian, in French and German. Start your own under **Series**.

- **Look up** answers for any two people in any scene, and gives the rule behind each answer.
- **Timeline** has the turning points. Drag one, and it lists the subtitles that need another look.
- **Guides** has a sheet for each episode's translator, to print or download. It ends with the subtitles to fix.
- **Subtitles** checks lines as you type them, or a whole episode from an SRT or WebVTT file, and then each new version of it. A secret name shows as a Spoiler at once, even in a line that addresses nobody.
- **Cast** has the characters, disguises, groups and names. **Scenes** has the order of airing and the order of the story.

The series is saved in the browser, which has room for about 5 MB. A team passes it around as a file. Opening one replaces what's there, so two people's edits aren't merged. Undo goes back 50 steps, until the page is reloaded or another tab makes a change. Escape, Back and a reload ask before they take away a half-filled form. If another tab has changed or removed a form's entry, the first Save says so, and the second replaces that change, unless the entry is a scene that was removed.

While the latest edit is neither stored in the browser nor saved to a file, every screen says so, with a button that saves the file, and reloading or closing asks first. If another tab stores an edit meanwhile, a file is the only way to keep this tab's.

## The rules

1. **Address runs one way.** A turning point has one speaker and one listener, each a person, a group or anyone. It gives a form, a name or both, in one language. Wherever a pair is shown, the arrow runs from the speaker to the listener, whatever their scripts. That includes menus and a guide's download, which has unseen marks of direction around a pair if either name runs from right to left or has no letters.
2. **Flashbacks follow story time.** So do joining a group, leaving it and seeing through a disguise. A turning point holds for the whole of its scene, and a subtitle's timecode says which scene it's in. A scene that's placed as it airs follows the last one of the present. One that's made a flashback or a flash-forward, in its form or by dragging it out of order, doesn't count as the present until it's put back. Among the rest, the present is the longest run that airs in the order that it happens.
3. **The closest rule wins.** The order is: two people; a person and a group; a person and anyone; two groups; a group and anyone; anyone and anyone. Among equals, the latest in the story wins. If that's a tie too, the one recorded last wins, and the page points out the clash. The form and the name are settled separately.
4. **A name is never recommended before the episode that reveals it.** This goes by the order of airing. The best name that's already known is recommended in its place, and the guide says that one is held back.
5. **A disguise is a separate person to everyone until the episode that unmasks it,** in both directions, for the form and the name, whoever has seen through it. Its own turning points apply, and its wearer's don't. From that episode on, it counts as its wearer with anyone who has seen through it. What a character knows, they know in their own disguises too.
6. **A subtitle needs another look** when the guide's answer for it, or that answer's wording in its language, has changed since someone last looked, whichever edit did that. Only the parts that it uses count, so a new name doesn't affect a line that has none. It stays listed until it's saved again, it's marked as seen or the change is taken back.
7. **An old spelling doesn't agree.** If a subtitle's text has the form's word or the name's spelling that it was logged with, and lacks today's, it's a Wrong form or a Wrong name until the text is corrected. So is one that has the longer wording from which today's was cut. One whose text never had that wording keeps its verdict, and so does one that the guide has no answer for. A respelling that was made before the page kept track of them isn't noticed.
8. **A slip can be marked as on purpose, but a spoiler can't.** A name's form lists its harmless phrases for each language, which are matched as names are. In a subtitle, a secret name doesn't count, and isn't taken as the name used, where it stands within one of those, or within a longer name that the audience knows, as that language spells it. Elsewhere it counts, and a subtitle that's logged as using it is still a Spoiler. A Spoiler's sentence names every secret in it. A phrase that's only the language's own spelling of the name, in whatever capitals, is refused, and so is a respelling that would make it so. Once a name is known, it still isn't taken as the name used within one of its harmless phrases, though a subtitle that's already logged keeps its name. Guides ignore these phrases.
9. **A guide doesn't say who is under a disguise** before the episode that tells the audience. It leaves out a reason that's about both the disguise and its wearer, as themselves or in another disguise. A reason is about the two people of its entry, and whoever it names. To name someone is to have their working name, or any spelling of one of their own names, with or without capitals. It doesn't say that anyone knows who the disguise is, or that its wearer's name is held back. Under an entry for the disguise, it says that two rules disagree without saying whose they are. Nor does it announce a new name for one of the two that names the other. Look up and Timeline are the editor's, and hide nothing.
10. **A title or a working name doesn't give a secret away unnoticed.** A guide leaves out a reason that has a secret name, in any spelling, with or without capitals. It holds back a title just when it would leave out a reason with those words, counting it as about everyone in the scene. The heading is then "Scene 2", by its place in the episode. Working names, a group's included, and the titles of the series and the episode stay as typed. If one that a guide shows has a secret name, or links a disguise to its wearer too soon, a warning above the sheet quotes it. That warning isn't printed or downloaded.
11. **A subtitle with signs of two forms doesn't agree until someone picks one.** It's Two forms, which counts as To fix, unless it's marked as on purpose. A Spoiler, No scene or a Wrong name comes first. A file lists it, and it can be logged without a name. If its language then drops a sign, so that it's left with no name and no two forms, it's No rule.
12. **Nothing is left dangling.** A character, a group or a language takes what belongs to it when it's removed, after a question if that includes a disguise, a name, a turning point or a subtitle. A scene, an episode, a name or a form that something depends on can't be removed, and nor can a group or a character while one of their names is used for someone else.
13. **Wrapping a subtitle where its script allows never hides a secret.** In Chinese, Japanese, Thai, Lao, Khmer and Burmese, which have no spaces, a line break or a space within a name counts for nothing, whether it's in the text or the spelling. Nor, in any script, does one after a name's own hyphen, or after the dot between its parts in Chinese or Tibetan. That holds wherever a name is looked for, guides included, and for forms and harmless phrases too. So a harmless phrase that differs from its name only by such a gap is refused, and is dropped from a series that was saved with one.
14. **A subtitle in which a secret name counts can be logged with a pair, and no form or name,** typed or from a file. It's then a Spoiler like any other. If its name stops counting as a secret, it's No rule. One that has no pair, or that's left out, isn't logged.
15. **Typing gives the same form and name as pasting the finished text would.** Each follows a subtitle's text. One that was picked by hand, or logged earlier, holds while the text shows the same form, or the same name, as it did then.

The brief left the details of 3 and all of 12 open, so those are this page's own choices.

A reason, a title or a working name that tells a secret in other words, such as "He is really the Countess's daughter", isn't caught. Guides also show a disguise's own revealed names as they were typed, so keep secrets out of those.

## A guide's list to fix

These always hold:

- A guide has one entry for each of its subtitles to fix, and none for any other subtitle.
- Every Spoiler that's saved with a pair is in its guide's list.
- A pair in the list never tells who is under a disguise too soon.
- The sheet, the print and the download have the same list.

A guide ends with a section headed "To fix", unless it would be empty. It has the subtitles of the guide's language and episode that count as To fix under Subtitles, in order of time, and within a second as Subtitles has them.

An entry has the time, who speaks to whom and the verdict. Its notes are the subtitle's words in quotation marks, if it has any, and the sentence under its verdict, without "Pick its form, or mark it as on purpose."

**The list keeps the guide's secrets,** as rules 9 and 10 have it. The entry always stays, with its time and its verdict:

- A Spoiler's words are never quoted, since they may have the secret in a spelling that isn't found. Any other subtitle's words are left out just when a reason with those words would be, so a secret that's inflected or in a former spelling isn't caught there.
- A Spoiler's sentence is left out just when such a reason would be. So one that names a secret goes, and "The audience doesn't know who Mr Lark is yet." stays. The other sentences always stay, since they only have the guide's own answer or the language's forms.
- Someone in the pair may be absent from the subtitle's scene, yet be there as another self: their disguise, its wearer, or another of the wearer's disguises. While either of those two is a disguise that's still masked, the entry has no pair and no notes, as in "24:20  Wrong form". Subtitles still shows it whole.
- Any other pair is shown as it was logged, and the warning above the sheet covers its working names too. Who is in a scene goes by its cast under Scenes, so list a disguise there, and not its wearer.

So the French guide for episode 2 has "15:12  The Countess → Felix: Spoiler", with no notes. Subtitles has them, for the editor.

## Checking a file

These always hold:

- Checking a file again, straight after saving it, finds nothing to change.
- A file changes nothing outside its language and episode, and removes no subtitle that the check didn't list.
- A secret in a file is always shown and counted as a Spoiler, even in a subtitle that's unchanged or left out. "Limits" says where one isn't found.

**A line of times** is any line that has a whole time, such as `00:33:20,000` or `33:20.000`, at its beginning or straight after a `>`. So is one with just something like a time before `-->`. Unless it begins with a time that can be read and then `-->`, the file is refused with that line's number. A WebVTT note may have whole times in it.

**Two speakers.** A new speaker begins at a WebVTT voice tag with a different name, or at a later line that starts with a dash. Each speaker's part is a subtitle of its own, at the same time, without its opening dash.

**Matching.** A file's subtitles are matched one to one with those logged for its language and episode, in three rounds. Ties go to the earlier.

1. Unchanged: the same second and words. It stays exactly as it is.
2. Retimed: the same words within five seconds, nearest first. Only its time changes. It needs another look if that changes its answer.
3. Reworded: the same second, if the file has only one subtitle there and only one logged there is left. It keeps its pair, and is no longer on purpose. Its form and name are found afresh, though an old spelling that's still there stays wrong. If nothing is left to check, it's removed.

The file's others are new, if they have a form, a name or a secret. Logged ones with no match are missing. They're listed, and stay unless the editor ticks a box to remove them.

**Who speaks.** A new subtitle starts with the pairs of its scene. A voice tag keeps those whose speaker has that working name, whatever the capitals, and a disguise answers to its wearer's too. If other languages have logged subtitles at that second, and the file has only one there, only their pairs are kept. If exactly one pair is left, it's filled in, and the row says where it came from. Otherwise the subtitle needs a pair, with any that are left offered first, and isn't logged without one. The editor can change any row's pair.

**Leaving out** is saved with the series, and removes a subtitle that was logged. One that's left out is matched like a logged one, and stays out until its words change or it's given a pair. It's never missing, counts in none of the four figures under Subtitles, and blocks no removal.

**The check** counts the new, reworded, retimed, unchanged and missing, those that need a pair, and the spoilers. It lists spoilers first, then the others to fix, then those that need a pair, then the rest, each in order of time. A reworded row shows its old words too. Rows don't move while the editor answers. Save stays in view. Nothing changes until it's pressed, and one Undo takes it all back.

These details began as the page's own choices, and the owner has confirmed them:

- Words are the same if they differ only in spacing, in how an accent is encoded or in an opening dash. A line may begin with any dash, and `<br>` and `\N` begin lines too.
- Rewording a subtitle or changing its pair counts as looking at it. A new pair keeps a form that was picked by hand.
- A subtitle that has a pair, and no secret or anything else to check for that listener, is saved as left out. So "Où est Clara ?", said to someone else, isn't new each time.
- One that's left out is counted as unchanged, retimed or reworded. It has no pair, so once it's reworded, its pair is found as a new one's is. A secret name still makes it a Spoiler, but calling a disguise by its wearer's name doesn't, as that takes a listener.
- Where no scene with two people is on screen, any two people are offered.
- If another tab changes the series, the check follows it. A tick counts only for the list of the missing that it was given to.

Two more keep a second check from changing anything:

- Of two subtitles in a file with the same second and words, one whose pair would be filled in is matched first, even if it's the later.
- Removing the missing also forgets one that's left out, if it would then be the only one at a second where the file has other words. The check says so under the box.

## What's proved

These hold for every series that the page can have open, and each heading names the files in [site/src/rules](site/src/rules) that have its claims. They're about the functions behind the page, and none says what it draws. They leave out running out of memory.

Three gaps run through them:

- **Finding words is mostly only tested.** Where a rule says "found", it relies on a search of the text, which can miss what a reader would see. The search is proved to end without a panic, to try every place, and to find a text that's just the phrase, unless that's blank (spotting.stet).
- **A subtitle's form and name are those that it was logged with,** whether the page filled them in or someone picked them. That they fit its words isn't proved, and they aren't filled in afresh when a language gains a sign or the cast gains a name. Only secret names, old spellings and, if it has no form, signs of two are looked for each time.
- **Each name under Cast is secret or known by itself.** A known name such as "Monsieur Anton" is recommended as it was typed, even while Anton is a secret.

**The answer** (precedence_promises.stet, address_promises.stet and explaining.stet)

- For any two people, in or out of disguise, the form and the name each come from the rule that wins by rule 3. There's none just when no rule offers one. That includes who is in a group at that point of the story, and who has seen through a disguise.
- Once a disguise is unmasked, someone who has seen through it has the same answers with it as with its wearer. While it's masked, or still fools someone, adding or changing a turning point for the wearer changes nothing between the two.
- Until a disguise is unmasked, who has seen through it changes no answer.
- Look up warns of a clash just when there is one, and names its two rules: the one that wins, and one that ties with it and disagrees.
- No name is recommended before the episode that reveals it. A disguise is never given its wearer's name by someone whom it fools, or before the episode that unmasks it.

**Edits** (edits.stet, edit_promises.stet, footprint_promises.stet and wholeness_promises.stet). These are about an edit that's accepted.

- Saving, moving or removing one person's turning point changes nothing in how anyone else speaks, apart from that person's own disguises. No turning point changes anything in another language, or in a scene that's set before both its old place and its new one.
- Each edit stores what it was given, and a removal takes just what belongs to the thing removed. Everything else stays, in the same order. Where a scene goes when it's placed as it airs is only tested.
- Nothing is left dangling, and no two entries of a kind share an id. That's checked on every edit and every file that's opened, which is refused otherwise. What's proved is that the check misses nothing.
- The series that's previewed while a turning point is dragged is the one that saving it gives.

**Another look** (looks.stet, edits.stet and edit_promises.stet)

- The subtitles that a move affects are exactly those whose answer it changes. Those that need another look are exactly those whose answer, or its wording, differs from the one that they remember. A language's list has all of its own, in the order that they air.
- No edit changes what a subtitle remembers, apart from saving subtitles, by hand or from a file, marking them as seen and opening another series.
- Saving a subtitle in its form, or marking some as seen, takes just those off the list. Marking changes no verdict. Saving changes no other subtitle's verdict, and saving one without a change keeps its own.

**Verdicts** (verdicts.stet, spoilers.stet and old_spellings.stet)

- A subtitle is judged by the scene of its episode that started last, at or before its timecode.
- It's a Spoiler, on purpose or not, in just three cases:
  - It's logged with a name that hasn't been revealed.
  - It's logged as calling a masked disguise by its wearer's name. It isn't enough for that name to be in its words.
  - A secret name is found in its words, translated or in the original. That doesn't count within a harmless phrase or a longer known name, or if the language spells a known name the same way.
- Otherwise it's a Wrong form or a Wrong name just when it differs from an answer that the guide has, and isn't marked as on purpose.
- It's Two forms just when it's logged with no form, signs of two are found in it, it isn't marked as on purpose, and it isn't a Spoiler, No scene or a Wrong name. The search never picks one of two forms by itself. Rule 11 is proved only that far: one that has a form is never Two forms, even if the page filled that form in.
- It agrees just when it's in a scene, is no Spoiler, and is logged with a form or a name, each as the guide words it. It doesn't agree if it has no form and signs of two are found, or if an old spelling that it was logged with is found in place of the guide's.

**A file** (file_check.stet, file_promises.stet, matching.stet, speakers.stet, edits.stet and footprint_promises.stet)

- Reading the file isn't proved, so these cover just the subtitles and the words that were read from it.
- Each subtitle in which a secret name is found, and counts by rule 8, has a row of its own. That's a Spoiler however it's matched or answered. One with two forms has a row too.
- Saving a file changes nothing outside its language and episode. That's checked on every save, which is refused otherwise. What's proved is that the check misses nothing.
- It removes no logged subtitle, apart from those that a row marks for removal and, if the box is ticked, those listed as missing. One that it neither saves nor removes changes at most its time. Which subtitles are listed as missing, and which rows save, retime or remove theirs, is only tested.
- Matches are one to one. Each has the same words within five seconds, or the same second where the file has no other. No two with the same words within five seconds are both left over. Which words count as the same, the order of the rounds, which of several is taken, and when a rewording is found are only tested.
- The pairs that are left for a subtitle are just those of its scene that fit its voice tag and the other languages. Which names are alike is only tested.
- The rows are in the order that "Checking a file" gives, and answering moves none.

**Guides** (guide.stet, guide_promises.stet, fixes.stet, secrecy_promises.stet and giveaways.stet). Here a text *tells a secret* if a secret name is found in it, or if it's found to be about both a masked disguise and its wearer, as rules 9 and 10 have it. Naming just the wearer tells none, unless the disguise is in that entry or scene.

- A guide has each scene of its episode once, in the order that they air. Each has an entry for every two people in it, both ways, with their answer.
- "Last time" is their answer in the last scene of the present that aired before and had them both, and it's given just when that differs. Which scenes count as the present is only tested.
- Neither an entry's answer nor its "last time" has a name before its episode, or a wearer's name for a disguise before it's unmasked.
- A reason is shown just when its turning point begins in that scene and settles the form or the name, and it tells no secret. Every other note in a scene is a warning in fixed words. Under a disguise that's still a secret, a warning names nobody but the entry's two people, as they appear, and none says that it has been seen through.
- A scene's heading is its title just when that tells no secret, and otherwise its number.
- The editor is warned of a title or a working name just when it tells a secret. That covers the titles of the series and the episode, and the two people of every entry, those to fix included where they're shown. That the working names in announcements and notes are looked at too is only tested.
- Each name that the episode reveals is announced, unless it's found to link a disguise to its wearer too soon.
- The list to fix has one entry for each logged subtitle of its language and episode that's a Spoiler, a Wrong form, a Wrong name or Two forms, and no others. A Spoiler is never refused for lacking a form and a name. That a file's Spoiler is saved, once it has a pair, is only tested.
- Its entries are in order of time, each with its subtitle's time and verdict. The order within a second is only tested.
- An entry has its subtitle's pair, unless one of the two is missing from its scene's cast while another self of theirs is in it, and either self is a masked disguise. Then it has no pair and no notes.
- Any other entry's notes are the words and then the sentence, each left out just as "A guide's list to fix" says. No quotation or Spoiler's sentence tells a secret. "The guide says" never gives a name before its episode, or a wearer's name for a masked disguise. That it gives the guide's answer for that subtitle is only tested, like the rest of a sentence's wording.

## What's only tested

- Which edits are accepted, since the proofs would allow any of them to be refused. Random edits of every kind build a series from nothing and take it apart again, with several languages, groups and disguises. A plain model says which are refused and what's left, and gives each answer, each verdict, the list for another look and each entry of a guide's file.
- That a guide warns of a clash, of a name that's held back and until when, and of who has seen through an unmasked disguise. That who has seen through a masked one changes nothing else in a guide. Also the text of its file, and that a series reads back from its own.
- That the sheet, the print and the download have the same list to fix, with up to 301 entries. The download's list is compared with a plain model too.
- What counts as a match in a text, and so which form and name a subtitle is logged with, that no name is taken from within a harmless phrase, and which secrets a Spoiler's sentence names. That goes by whole words, however they're spaced, or by letters alone in a script that has no spaces. Names in each script of rule 13 are wrapped at random. It knows no grammar, so a plural *vous* looks formal. In a subtitle, it looks for a name as that language spells it today, and for a secret one in its original spelling too. A name that has capitals has to keep at least one, which tells Rose from a rose, and a capital may lack its accent. You can correct what it logs.
- That a pair's arrow leaves its speaker. That's compared with a small model of how text in two directions is drawn.
- That typing a subtitle gives what pasting it does, with random texts and picks.
- That each form makes the edit that it should, the questions before a removal and before a form is left, Undo, saving in the browser, the warning when that fails, and two tabs at once.
- That checking a file again finds nothing to change, and which of its subtitles are logged, with which pairs. Random versions of a file, with random answers, are saved one after another, compared with a plain model and checked again.
- Telling a file's speakers apart. Reading subtitle files, which are refused if they aren't UTF-8 or have a time that can't be read, which is tried with every single slip in a line of times, and everything that the page draws. Two tests work on a series of 600 scenes and 3,000 subtitles, and one of them checks a file of 1,500. Another saves a file of 1,500, and then retimes it.

## The code

In site/src, rules/ has the plain functions, their claims and the models that test them, and register.stet has the saved series and Undo. screens/, forms/ and parts/ have the views, and sample/ has Hotel Meridian.

The page uses Stet's look, data table, sortable list and dragging, undo, uploads, icons, avatars, dialogs, toasts, tabs, tooltips, shortcuts and MultiSelect. It leaves these:

- extra/data_table, for the two grids under Look up. They're cross-tabulations with a heading for each row, and have no records to sort or filter.
- extra/data_table, for the rows of a file's check. They're a form's fields in a fixed order, which sorting or filtering would upset, and a spoiler mustn't be hidden.
- extra/data_table, for a guide's list to fix. It's part of a sheet, which has to match its download, so nothing may sort, filter or page it.
- extra/diff_view, for a reworded subtitle. It's made for documents and files, and a row just quotes the old words.
- extra/sortable's list, for the timeline. A turning point moves to a scene, and not to a place among other turning points, so it uses just that package's dragging.
- MultiSelect, for a name's harmless phrases. It ends an entry at a comma, which a phrase may have, and the shorter phrase would excuse more than was meant.
- widgets/menus and SearchableSelect, for single choices. The options are plain text, which the browser's own select handles well, on a phone too.
