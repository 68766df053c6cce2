# Reviews

## 2027-01-08, at e1dcdd7

I found three small bugs. None loses work, gives a wrong count or shows a sort to someone else.

### What I tried

All of it was on the built page, in Chromium.

- 120 random studies, of up to 12 topics and 7 people, against a model that I wrote from README.md. The groups, pair counts, matches, numbers on offer and topics to think about all agreed, on Best fit, a number of menus and a cut.
- Reopening a sort in two tabs, on storage that was really full, and after killing the browser. It counted once each time, and was never lost.
- Getting at an earlier sort by Back, Ctrl+Z, a second tab, the page's hidden text, and a card that was left lifted until the cover came. Nothing showed.
- Putting two studies away and bringing one back, storage that's turned off, a clock that's set back, damaged files, and topics with formulas, markup, emoji and Arabic.
- The mouse, the keys and touch at 360 by 740, with double clicks, a held Enter, and undo after merging or removing menus.
- 120 topics with 50 people, where each tab draws in under a second. With 500 people, People takes 7 seconds and the others still take under one.

### Bugs, worst first

1. **A tied name that starts with an accent comes after Z, so the menu gets the wrong name.**
   - Input: three people each put Apples and Beans in one column, and name it "Épicerie", "Frais" and "Vrac".
   - Right: the menu is "Épicerie", and What people called it lists Épicerie, Frais, Vrac. README.md says that both go by the alphabet in a tie.
   - Seen: the menu is "Frais", and the list is Frais, Vrac, Épicerie.

2. **On a phone, a long name pushes the cover off both sides of the screen.**
   - Input: at 360 pixels wide, start a turn as "Maria del Carmen Fernandez de la Cruz y Villalobos", and reload.
   - Right: the cover fits, as it does for a short name, so that the next person can read their way out of it.
   - Seen: its sentence and both buttons start 65 pixels off the left edge, and "I'm someone else" reads "neone else". It begins at about 30 characters. The buttons still work.

3. **Removing the later of two identical sorts removes the earlier one.**
   - Input: the topics are Apples, Beans and Cod. Ines makes Food (Beans, Apples) and sets Cod aside, Bo takes a turn, and a second Ines does just what the first did. On People, remove the last sort.
   - Right: People has Ines and then Bo. README.md says that removing a sort removes just that one.
   - Seen: it has Bo and then Ines. Only the order is wrong, and no figure changes.

### For the owner to decide

README.md names each of these. I tried them, and they could hurt a user.

- **Mending one typo in a topic erases every sort.** Adding a letter to the last topic took a study from 5 people to 0. It asks first, but there's no way to keep them, and that question doesn't suggest a download.
- **A sort that's left on the screen is open to anyone for three minutes.** That now includes a finished sort that was reopened, which still showed after 150 seconds. Whoever comes by could change it and press Finish, which replaces the real one.
- **Any participant can put the study away,** by a wrong passcode and "I've lost it". They then have the designer's screen, and can lock it under a passcode of their own. The designer got the study back, but had to put that one away first, and the page doesn't say so.
- **A saved study that can't be read is out of the designer's reach.** With its text cut short, the page showed the example, and the warning went at the first press of "A cut at 60%". Only the developer tools reach the old text.
- **The developer tools show the sorts and the passcode** as plain text.
- **Rolling back during a reopened turn counts that sort twice.** Finishing it on 9d30e9e gave 7 people where there were 6, with no warning.
- **One person can make a group at 100%.** When 1 of 20 placed two cards, they were listed under "groups that people agree on". Only the topics to think about say that 19 set them aside.
- **Letters that only look alike make two cards,** as "Maps" did with a Latin and a Cyrillic "a". The other way round, ignoring case makes "Masse" a repeat of "Maße", a different word, though the form does say that it's left out.

## 2027-01-08, at 2c320b5

A second review of the same code, which looked where the first didn't. I found three more bugs. The first loses typed topics, and the other two are small. None loses a sort, gives a wrong count or shows a sort to someone else.

### What I tried

All of it was on the built page, in Chromium.

- About 7,000 random clicks, drags, keys and opened files, across two windows. Nothing panicked, no window kept the results after a lock, and no earlier sort changed while the study was locked.
- Replacing the study while a form was open in another tab, and while the table of pairs was on its last page.
- Going back to a page that the browser had kept in memory, and waking a frozen tab, after a lock or a new turn elsewhere. Neither showed the results or the earlier turn.
- Full storage while the designer arranges menus or opens a file, and in the middle of a turn. The menus and the turn both warned, and a sort that was thanked for outlasted a reload.
- Typing names through a Japanese input method and in the middle of a word, Ctrl+Z after removing a column, a double tap on Remove, and Escape in the study's form.
- The results on a phone with long topics and names, a turn on a phone held sideways, dark mode, and Arabic and Hebrew names.
- 120 topics in 60 menus, where a key, a merge and an undo each take under a tenth of a second. Pasting 3,000 topics takes a third of one.
- Files that are empty, deeply nested, from a later release or start with a byte order mark, and downloads under odd titles. A title of over 255 bytes gave no file, but I couldn't tell whether a browser with a window would ask for a shorter name, so I don't count that.

### Bugs, worst first

1. **An Edit form that was opened on one study is saved over another, with no question.**
   - Input: with "Market" open, choose Edit the title and topics, add "Eggs", and leave the form open. In a second tab, make a new study, "Library", with the topics Loans, Hours, Events and Rooms. Go back to the first tab, and press Save.
   - Right: Library keeps its topics, or the page asks first. README.md says that a study isn't replaced without a yes, and that only the example is replaced with no question.
   - Seen: the study is called "Library", and has Market's seven topics and Eggs. Library's own topics are gone from both tabs and from the storage. If the form had changed only the title, the other study takes that title, even when it has sorts.

2. **A name in Arabic or Hebrew splits the figure that's beside it.**
   - Input: in "Market", two people make P1's sort from TICKET.md. One is called Bo, and the other "علي".
   - Right: both rows read alike, as in "Bo · 100% match" on People and "Bo 7 of 7 pairs" on Menus.
   - Seen: from left to right, they read "100 · NAME% match" and "7 NAME of 7 pairs". Arabic topics do the same to Every join's counts and the heat map's tips, as in "2 :TOPICS of 3". The page's text is in the right order, so it only shows in a picture.

3. **Escape stops working on "Discard what you've typed?".**
   - Input: press New study, type a title, and press Escape four times, a second apart.
   - Right: the fourth press dismisses the question, as the second did.
   - Seen: the question stays, for that press and the later ones. Its buttons still work, and nothing is lost.

### For the owner to decide

README.md names these three gaps, which the first review didn't list.

- **Copied menus reach a participant.** After Copy as text and a handover, Ctrl+V in "Your name or initials" showed every menu. With one sort in the study, those were that person's own columns and names.
- **Rolling back takes away the studies that were put away.** After a handover on 6763c55, today's page no longer offered to bring one back, and gave no warning. Only the developer tools reached its sorts.
- **A handover in another tab throws away a half-typed study.** Its form was gone after unlocking, and nothing had asked.

These could be deliberate, but README.md doesn't mention them.

- **A menu can take the name that fits another better.** Two people make Food (Apples, Beans, Cod, Duck). Three make Food (Cod, Duck), and call Apples and Beans "Greens", "Produce" and "Veg". The proposal is Food (Apples, Beans) and "Menu 2" (Cod, Duck), though all five put Cod and Duck under Food. With Cod and Duck listed first in the topics, it's Food (Cod, Duck) and Greens.
- **One person's capitals win.** When nine people wrote "Food" and one wrote "FOOD", the menu was "FOOD".
- **Back to the proposal can lose the designer's menus for good.** It doesn't ask, and a reload or a new title then empties Undo.
- **Picking a square can scroll the heat map away.** On the example at 1366 by 650, a square in the last row sent the page to its top, which left that square off the screen. With 120 topics and 30 people, none of the map was left in view.
- **A passcode depends on how its accent was typed,** unlike a topic or a name. A study that was locked under "café" refused the same word with a combining accent.
