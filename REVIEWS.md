# Reviews

## 2027-01-08, at e1dcdd7

I found three small bugs. None loses work, gives a wrong count or shows a sort to someone else.

### What I tried

All of it was on the built page, in Chromium.

- 120 random studies, of up to 12 topics and 7 people, against a model that I wrote from README.md. The groups, pair counts, matches, numbers on offer and topics to think about all agreed, on Best fit, a number of menus and a cut.
- Reopening a sort in two tabs, on storage that was really full, and after killing the browser. It counted once each time, and was never lost.
- Getting at an earlier sort by Back, Ctrl+Z, a second tab, the page's hidden text, and a card that was left lifted until the cover came. Nothing showed.
- Putting two studies away and bringing one back, storage that's turned off, a clock that's set back, damaged files, and topics with formulas, markup, emoji and Arabic.
- The mouse, the keys and touch at 360 by 740, with double clicks, a held Enter, and undo after merging or removing menus.
- 120 topics with 50 people, where each tab draws in under a second. With 500 people, People takes 7 seconds and the others still take under one.

### Bugs, worst first

1. **A tied name that starts with an accent comes after Z, so the menu gets the wrong name.**
   - Input: three people each put Apples and Beans in one column, and name it "Épicerie", "Frais" and "Vrac".
   - Right: the menu is "Épicerie", and What people called it lists Épicerie, Frais, Vrac. README.md says that both go by the alphabet in a tie.
   - Seen: the menu is "Frais", and the list is Frais, Vrac, Épicerie.

2. **On a phone, a long name pushes the cover off both sides of the screen.**
   - Input: at 360 pixels wide, start a turn as "Maria del Carmen Fernandez de la Cruz y Villalobos", and reload.
   - Right: the cover fits, as it does for a short name, so that the next person can read their way out of it.
   - Seen: its sentence and both buttons start 65 pixels off the left edge, and "I'm someone else" reads "neone else". It begins at about 30 characters. The buttons still work.

3. **Removing the later of two identical sorts removes the earlier one.**
   - Input: the topics are Apples, Beans and Cod. Ines makes Food (Beans, Apples) and sets Cod aside, Bo takes a turn, and a second Ines does just what the first did. On People, remove the last sort.
   - Right: People has Ines and then Bo. README.md says that removing a sort removes just that one.
   - Seen: it has Bo and then Ines. Only the order is wrong, and no figure changes.

### For the owner to decide

README.md names each of these. I tried them, and they could hurt a user.

- **Mending one typo in a topic erases every sort.** Adding a letter to the last topic took a study from 5 people to 0. It asks first, but there's no way to keep them, and that question doesn't suggest a download.
- **A sort that's left on the screen is open to anyone for three minutes.** That now includes a finished sort that was reopened, which still showed after 150 seconds. Whoever comes by could change it and press Finish, which replaces the real one.
- **Any participant can put the study away,** by a wrong passcode and "I've lost it". They then have the designer's screen, and can lock it under a passcode of their own. The designer got the study back, but had to put that one away first, and the page doesn't say so.
- **A saved study that can't be read is out of the designer's reach.** With its text cut short, the page showed the example, and the warning went at the first press of "A cut at 60%". Only the developer tools reach the old text.
- **The developer tools show the sorts and the passcode** as plain text.
- **Rolling back during a reopened turn counts that sort twice.** Finishing it on 9d30e9e gave 7 people where there were 6, with no warning.
- **One person can make a group at 100%.** When 1 of 20 placed two cards, they were listed under "groups that people agree on". Only the topics to think about say that 19 set them aside.
- **Letters that only look alike make two cards,** as "Maps" did with a Latin and a Cyrillic "a". The other way round, ignoring case makes "Masse" a repeat of "Maße", a different word, though the form does say that it's left out.
