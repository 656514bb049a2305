# Who Calls Whom What

A register for a subtitle team, which says how any two characters address each other in any scene: *tu* or *vous*, and by which name. It's a web page with no server, written in Stet. Stet's pages are experimental, and this one has been tried only in Chromium.

    stet run --watch    # serves it at http://127.0.0.1:8080
    stet test           # needs Node 22.15 or later, and Chromium
    stet prove
    stet release        # writes a site for any static host to site/dist

## Using it

It opens on a made-up series, Hotel Meridian, in French and German. Start your own under **Series**.

- **Look up** answers for any two people in any scene, and gives the rule behind each answer.
- **Timeline** has the turning points. Drag one, and it lists the subtitles that need another look.
- **Guides** has a sheet for each episode's translator, to print or download.
- **Subtitles** checks lines as you type them, or from an SRT or WebVTT file once you've said who is speaking. A secret name shows as a Spoiler at once, even in a line that can't be logged. A file's spoilers are counted, including those that are already logged.
- **Cast** has the characters, disguises, groups and names. **Scenes** has the order of airing and the order of the story.

The series is saved in the browser, which has room for about 5 MB. A team passes it around as a file. Opening one replaces what's there, so two people's edits aren't merged. Undo goes back 50 steps, until the page is reloaded or another tab makes a change.

## The rules

1. **Address runs one way.** A turning point has one speaker and one listener, each a person, a group or anyone. It gives a form, a name or both, in one language.
2. **Flashbacks follow story time.** So do joining a group, leaving it and seeing through a disguise. A turning point holds for the whole of its scene, and a subtitle's timecode says which scene it's in.
3. **The closest rule wins.** The order is: two people; a person and a group; a person and anyone; two groups; a group and anyone; anyone and anyone. Among equals, the latest in the story wins. If that's a tie too, the one recorded last wins, and the page points out the clash. The form and the name are settled separately.
4. **A name is never recommended before the episode that reveals it.** This goes by the order of airing. The best name that's already known is recommended in its place, and the guide says that one is held back.
5. **A disguise counts as a separate person,** in both directions, until the other one sees through it. Even then, it keeps its own names until the episode that tells the audience who it is.
6. **A subtitle needs another look** when the guide's answer for it, or that answer's wording in its language, has changed since someone last looked, whichever edit did that. Only the parts that it uses count, so a new name doesn't affect a line that has none. It stays listed until it's saved again, it's marked as seen or the change is taken back.
7. **An old spelling doesn't agree.** If a subtitle's text has the form's word or the name's spelling that it was logged with, and lacks today's, it's a Wrong form or a Wrong name until the text is corrected. One whose text never had that wording keeps its verdict, and so does one that the guide has no answer for. A respelling that was made before the page kept track of them isn't noticed.
8. **A slip can be marked as on purpose, but a spoiler can't.**
9. **A guide doesn't say who is under a disguise** before the episode that tells the audience. It leaves out a reason that names the wearer, if that stands under an entry for the disguise or names the disguise too. To name someone is to have their working name, or any spelling of one of their own names. Under an entry for the disguise, it says that two rules disagree without saying whose they are. Nor does it announce a new name for one of the two that names the other. Look up and Timeline are the editor's, and hide nothing.
10. **Nothing is left dangling.** A character, a group or a language takes what belongs to it when it's removed, after a question. A scene, an episode, a name or a form that something depends on can't be removed.

The brief left the details of 3 and all of 5, 8 and 10 open, so those are this page's own choices.

A reason that tells a secret in other words, such as "He is really the Countess's daughter", isn't caught. Guides also show titles, working names and a disguise's own revealed names as they were typed, so keep secrets out of those.

## What's proved

These hold for every series. The first five are in [promises.stet](site/src/rules/promises.stet), and the rest are beside their functions.

- Adding, changing or moving one person's turning point changes nothing in how anyone else speaks, apart from that person's own disguises. Nor does a turning point change anything in another language.
- Adding, changing or moving a turning point changes nothing in a scene that's set before both its old place and its new one.
- When two undisguised people have rules of their own, the latest in the story gives the form, whatever their groups say. It gives the name too, if that's one of the listener's and has been revealed.
- No name is recommended before the episode that reveals it.
- A disguise is never given its wearer's name by someone whom it fools, or before the episode that unmasks it.
- Each form and name that a guide recommends is the answer for those two people in that scene, and the name has been revealed by that episode.
- A subtitle is judged by the scene of its episode that started last, at or before its timecode. It agrees just when it's in a scene, no spoiler was found in it, and it uses what the guide says, in the guide's words. It never agrees if its text was found to have the wording that it was logged with and to lack the guide's. One that's logged with a name that hasn't been revealed is always a spoiler.
- So is one in whose words such a name is found, unless a name that's known has the same spelling. A file's check never passes over such a subtitle, whether or not it's logged. That the page then shows and counts it is only tested.
- The subtitles that a move affects are exactly those whose answer it changes. Those that need another look are exactly those whose answer, or its wording, differs from the one that they remember. No edit changes what a subtitle remembers, apart from saving subtitles, marking them as seen and opening another series.

Rule 10 isn't proved. It's checked on every edit and every file that's opened.

## What's only tested

- Who is in a group, who sees through a disguise, the order among the rules for groups, and that saving a turning point or a subtitle stores the right thing. After random edits, these are compared with a plain model.
- That a guide leaves out no scene or pair, and that its notes and its "last time" lines keep secrets too, including all of rule 9.
- Finding forms and names in a subtitle's words, including spoilers. That matches whole words and knows no grammar, so a plural *vous* looks formal, and it looks for a name only as the subtitle's language spells it today. You can correct what it logs.
- Reading subtitle files, which have to be UTF-8, and everything that the page draws and does. Two tests work on a series of 600 scenes and 3,000 subtitles, and one of them checks a file of 1,500.

## The code

In site/src, rules/ has the plain functions and their claims, and register.stet has the saved series and Undo. screens/, forms/ and parts/ have the views, and sample/ has Hotel Meridian.

The page uses Stet's look, data table, sortable list and dragging, undo, uploads, icons, avatars, dialogs, toasts, tabs, tooltips, shortcuts and MultiSelect. It leaves these:

- extra/data_table, for the two grids under Look up. They're cross-tabulations with a heading for each row, and have no records to sort or filter.
- extra/sortable's list, for the timeline. A turning point moves to a scene, and not to a place among other turning points, so it uses just that package's dragging.
- widgets/menus and SearchableSelect, for single choices. The options are plain text, which the browser's own select handles well, on a phone too.
