# Card Sorting Study

This page helps a designer learn how visitors would group a website's topics. Participants take turns sorting cards on one device. The page finds the groups that they agree on and the topics that have no home, and proposes a set of menus. It has no server, and keeps everything in the browser.

It's written in Stet, whose pages are experimental, and it has only been tried in Chromium.

    stet run --watch    # serves the page
    stet test --scripts # runs the tests
    stet prove          # proves the claims
    stet release        # writes the site to site/dist

## Running a study

A first visit opens on an example, whose people are made up. These steps replace it with a small study.

1. Press **New study**. Give it the title "Picnic" and the topics Bread, Cheese, Forks, Plates and Kite, one on each line. Press **Create the study**.
2. Press **Collect sorts**, choose a passcode, and press **Lock and hand over**.
3. Take three turns. In each, type a name, press **Start sorting**, drag the cards into columns, name those, and press **Finish**. Taps and the keys move cards too.
   - Ann makes Food (Bread, Cheese), Tableware (Forks, Plates) and Games (Kite).
   - Raj makes the same Food and Tableware, but leaves Kite in the deck, so he also presses **Set aside and finish**.
   - Mei makes Lunch (Bread, Cheese, Plates) and Kit (Forks, Kite).
4. Press **I'm the designer**, type the passcode, and press **Unlock**.
5. Read **Groups**. It has Food (Bread, Cheese) at 100% agreement and Tableware (Forks, Plates) at 67%, for an average match of 73%. Kite has no home: "Drawn to Tableware (25%). Set aside by 1 of 3." Plates is torn: "Drawn to Tableware (67%) and Food (33%)."
6. Open **Menus**. Ann and Raj match them at 100%, and Mei at 20%, on 1 of 5 pairs.

The results have four tabs.

- **Groups** has the tree of clusters, each join's counts, the proposal's groups and average match, and the topics to think about.
- **Pairs** has every pair's counts, in a heat map and a table of the same width. Picking a pair shows what each person did with it. In a wide window those details stay in view beside both, and their list scrolls, so picking moves nothing. In a narrow one, picking brings them into view.
- **Menus** lets you rearrange, rename and merge the proposed menus, and shows their match with each participant as you go.
- **People** has everyone's sort, with each card in its menu's color and marked with that menu's number.

**More** edits the title and topics, and downloads the pairs as CSV or the whole study, which **Open** reads back.

## The rules, and how each is checked

The rules are in site/src, what the page remembers is in site/src/state.stet and its parts, and the screens are in site/src/views. Each rule below is either proved for every input or only tested. No proof covers these five things:

- **The screens** are only tested, both for what they draw or download and for whether a press reaches the right rule with the right values. Page tests read back studies that were worked out by hand, including Picnic.
- **Saving** is only tested, including reloads, crashes, failed saves and changes in other tabs.
- **Wording** is only tested. It decides which topics or names are blank or read the same, and ignores case, spacing, how an accent was typed and invisible characters.
- **Questions** are only tested. A proof shows that a step comes after a yes, but not that the right question was asked, or that a no changes nothing.
- **Panics** are only tested for, under random use and on the largest study.

### Setting up a study (brief.stet, study.stet, views/losses.stet)

These are proved:

- A study has from 3 to 120 topics. None is blank, and no two read the same.
- Any change to the topics, even to their order, erases the sorts and the menus, since people sorted the old cards. A new title keeps them.
- Removing a sort takes a yes, and removes one sort that's equal to it, name and all. The others stay.

These are only tested:

- The page asks before new topics erase any sorts or menus, and before it replaces a study. But it doesn't ask for the sake of the example's made-up sorts, and it replaces the example unasked until that has a title, topic, sort or menus of yours.
- If another tab changes the title or topics while the New study or Edit form is open, saving it asks first, even over the example. The one question names the study that's open now, and says if its sorts would be erased. A no keeps what was typed, and a yes to Edit saves just the edited fields.
- The browser asks before a reload loses what's typed in those forms. A handover in another tab closes them without asking.

### Taking a turn (sorting.stet, changes.stet, piles.stet)

These are proved:

- A new turn starts with every card in the deck and no columns, in an order that owes nothing to the earlier sorts. It's cleared when it ends, and discarding it takes a yes.
- A card lands where it was put. Moving it, or adding, naming or removing a column, leaves the other cards and columns as they were.
- A turn can be finished just when a card is placed and each column with cards has a name. Cards left in the deck count as set aside.
- Finishing a new turn adds its sort once. Locking, unlocking, other people's turns and changes to the menus keep every sort.

These are only tested:

- The deck is shuffled afresh for each turn.
- A turn is covered after a reload, a change in another tab, or three minutes with no key, click, tap, drag or scroll, even if the device slept through them. A later press neither keeps it uncovered nor changes it. A key or a click in a dialog restarts the three minutes, but a mouse that only moves doesn't.

### Keeping sorts secret (room.stet, state.stet)

Participants never see an earlier person's sort, apart from the first two [limits](#limits). These parts of that rule are proved:

- While the study is locked, the screens are given only its title and topics, the current turn, and whether a sort was just finished. Of a covered turn, they're given only the participant's name, and whether it was reopened.
- The step that uncovers a turn is only taken when the turn begins, or for the passcode, which its participant needs to carry on.

The compiler checks that only state.stet and its parts can read the browser's storage or the designer's earlier menus, or ask a question. These are only tested:

- Nothing else uncovers a turn or gives a sort away. Apart from the button that reopens the last sort, a participant's screens read the same whatever was sorted before, and whatever the designer did or left open. So do the screens after a lost passcode.
- Other tabs lock too. A question goes when another tab changes the study or the turn is covered.
- After a crash, the page draws no older screen while its latest save is being put back (test/crash.py). That relies on the order of two reads, which Stet doesn't promise.

### The passcode (room.stet)

Between turns, a wrong passcode for the results offers **I've lost it**, which puts the study away. **Bring back a locked study** is then in More, and in a notice on a study with no sorts. These are proved:

- The right passcode opens a locked study as it was, and a wrong one changes nothing. During a turn, opening it takes a yes, and discards that turn.
- The only other way to open the lock is to put the study away, which takes a yes, and is refused during a turn. The study is kept whole under its passcode, and the page opens on just its title and topics.
- While the open study is unlocked, a passcode replaces it with the latest study that was put away under that passcode. The others stay.
- Without its passcode, no step loses or changes a study that's locked or put away, except by finishing a turn.

These are only tested:

- Every locked screen takes the passcode. Its case counts, but spaces round it don't.
- Studies that are put away are offered, and bringing one back asks just when Open would.
- A question that follows the passcode takes its dialog's place, so only one shows at a time.

### Reopening a sort (room.stet, sorting.stet)

**Reopen the last sort** lets a participant change their sort after Finish. It's up to the designer to give the passcode just for the person who made it. These are proved:

- Reopening takes the passcode each time, and leaves the results locked. It works between turns, from when the sort is finished until a new turn starts or the study is unlocked or put away, and at no other time.
- The participant gets their columns, names and cards in order, even an empty column, with nothing in the deck. Finishing with no change gives the same sort.
- The earlier sort stays in the study meanwhile, so it stands if the changes are discarded in any way.
- Finishing again replaces that sort in its place, keeps everyone else's, and lets it be reopened again. So it always counts once, as it was last finished.

These are only tested:

- The button doesn't say whose sort it is, and a reload doesn't remove it.
- A reopened turn goes like any other, but the questions before discarding it say that the finished sort will stay.
- The results follow the changed sort, and random steps end with the same sorts as a simple model.
- A tab that's behind neither reopens someone else's sort nor finishes one twice.

### Agreement and match (agreement.stet, fit.stet)

These are proved:

- A pair's **agreement** is the exact number of people who put both cards in one column, out of those who placed both. Someone who sets either card aside changes neither count, and nor does the order of the turns. The rows for the table and the CSV have each pair once, with its own figures.
- The agreement of a group, or between two clusters, pools the counts of its pairs. So a pair that few people placed carries little weight.
- A participant's **match** is the pairs that both they and the menus put together, out of those that either does. Cards that they set aside don't count, and topics with no home aren't together.
- A percent is within half a point of its fraction, and the average match is within half a point of the mean of the participants' percents.

The topics to think about are only tested. A topic has **no home** if it's in no group. Otherwise it's **unfamiliar** if at least half of the people set it aside, or **torn** if its agreement with another group reaches 33%. Groups judges that by the proposal, and Menus by the menus on the board.

### The tree and the proposal (tree.stet, stages.stet, proposal.stet)

A *stage* is the tree before any join, or after each join in turn. Its *score* is the unrounded mean of the match percents that are shown for the participants, or 0 if nobody has one. Groups and Menus both offer three ways to choose a stage. These are proved:

- Each card starts alone, and two clusters join at a time until one is left. The highest agreement joins first, compared as an exact fraction. A tie goes to the join with more counts behind it, and then to the topics listed earlier. A join changes no other cluster.
- The stages end before a join at which nobody put a pair together. The tree and the stages are the same whoever went first.
- **Best fit** is the stage with the highest score, and the earlier one in a tie. No cut or number of menus gives a higher average match, where having none counts as 0.
- **A number of menus** is the same among the stages that have just that many. The numbers offered run from the last stage's to the most that any has, but never include 0. If the chosen one isn't offered, the nearest is used.
- **A cut** stops at the first join whose unrounded agreement is below its percent.
- The proposed menus are the chosen stage's clusters of two or more, and a topic that's alone has no home. The stage counts them in the same way.
- Groups, Menus and the numbers on offer are given the same average for the same proposal.
- A new study, or one whose topics change, is on Best fit. Choosing changes neither the sorts nor the designer's menus.

These are only tested:

- Agreement never rises toward the root, and every cut and every number on offer has a stage. Simple models find the same groups and stages.
- When the nearest number is used, the page says so and keeps the choice.
- Moving the slider chooses the cut. It starts at 60%, and stays where it was left while another way is chosen. The tree's line then marks the last join that was made, if there was one.
- The choice is saved, downloaded and put away with the study. The example is on Best fit, and a study from before there was a choice opens on its own cut.

### Naming the menus (naming.stet)

A column is *like* a menu if they share at least a third of the topics that either has, and that share is its *vote* for its own name. Names that read the same count as one.

It's proved that, once the votes are counted, no menu takes a name from another that had more votes for it, unless that one got a name with at least as many. That step gives no menu two names, and no name to two menus. Counting the votes and putting each name on its menu are only tested, as are these:

- The menu and name with the most votes go together first, then the most among those that are left. A tie goes to the earlier menu, and then by the alphabet, except as the [known faults](#limits) say. A simple model gives the same names.
- Stand-ins, such as "Menu 2", are given last, to the menus that have no name left. No menu is proposed empty or with another's name, and the menus' names and order don't depend on who went first.
- **What people called it** lists the names of the columns that are like a menu, by how many people used each and then by the alphabet, with the same exception. A person counts once for each name. Any can be picked, even if another menu has it.

### The designer's own menus (piles.stet, study.stet, state/history.stet)

These are proved:

- In the proposal, and after any rearranging, each topic is in exactly one place, where "No home" counts as one.
- A merge puts one menu's topics, in order, at the end of another, which keeps its name. The other menus stay as they were.
- The designer's menus, cut and choice outlast a new title and a new, changed or removed sort.
- Short of changing the topics or the study, the designer's menus only give way to the proposal by Undo or Redo, or after a yes.

The steps to undo are only tested. **Back to the proposal**, which asks for that yes, is one step. So is a merge or a picked name, either of which makes the menus the designer's own. Choosing a proposal isn't a step.

### Saving (state/saving.stet, state/lock.stet)

Locking, putting a study away, and starting, reopening, finishing or discarding a turn are each checked as they're taken. One that can't be saved is taken back, and the page says so, so sorts can't be collected while storage is full or turned off. It's proved that nobody is thanked unless that check has reported a save.

Every file and saved study is checked as it's read, and is refused if it loses or repeats a card. So is a file with a blank or repeated topic. These are only tested:

- With no storage, the designer can still uncover a turn, unlock a study even during a turn, or bring one back, and download it.
- A change that wasn't saved stays in its tab until another tab saves, or until a reload, which the browser asks about. A reload then locks the study again, or puts it away again. A discarded turn comes back covered, and a sort that could be reopened can be again.
- A step is dropped if another tab has changed the study and this one hadn't shown that yet. The tab catches up instead.
- If an earlier release saved blank or repeated topics, they're numbered, as in "1. A" and "2. A", so that the sorts aren't lost.

### Arabic and Hebrew (views/typed.stet)

These are only tested:

- The page's own words and figures keep their order on every screen, tip, menu and question (test/direction.py). Among them, a title, topic or name runs in its own direction, and a list of those runs from left to right.
- What's saved, downloaded or copied gains no characters. Only a tip or a question may have invisible marks round such a name.

## Limits

- The lock only holds inside the page. Nothing is encrypted, so the developer tools show the sorts and the passcodes. Copied menus stay on the clipboard, and a downloaded study on the device.
- The page can't tell who arrives within three minutes of a participant leaving, so that person sees the unfinished sort.
- A group needs no least number of people. If one person in twenty placed two cards, and put them together, that's a group at 100%, whose topics are marked unfamiliar.
- Letters that only look alike, such as a Latin and a Cyrillic "a", may make two cards. So may a joiner after a character that isn't ASCII, since it can change how that's drawn.
- A saved study that can't be read isn't offered as a download, since it may have been locked. The page warns and shows the example. At the next change the warning goes, and the old text, with any studies that were put away, is kept where only the developer tools reach it.
- Studies that are put away share the browser's storage, of about 5 MB, and leave it only by being brought back. If the open study's passcode is lost too, it has to be put away first, which needs storage that works.
- Don't roll back to an older release, or leave one open in a tab. At its next save, one from before studies could be put away drops them, and one from before the proposal could be chosen forgets the choice. One from before sorts could be reopened would count a reopened turn as a second sort.

These faults are known, and haven't been mended:

- In a tie, a name that starts with an accent comes after Z.
- One person's "FOOD" wins over nine people's "Food".
- On a phone, a name of over about 30 characters pushes the cover off the screen's sides.
- Removing the later of two identical sorts removes the earlier.
- From its fourth press, Escape doesn't dismiss "Discard what you've typed?".
- A passcode depends on how its accent was typed.
- The thanks stays for its five seconds, even if the sort is reopened.

## Stet's parts

The page uses the look, sortable, data_table, undo, uploads, icons, avatar, dialog, toasts, tabs, menus and tooltips. It leaves these:

- **tree_view** draws an outline, which can't show the agreement at which two branches meet. The tree is an SVG.
- **data_table** lists the pairs, but doesn't draw their heat map, which is a triangle with its labels on the slope. The numbers of menus and what people called one are things to pick, so they're a select and a menu.
- **zoomable** would shrink a large tree or heat map to fit. They scroll instead, so their labels stay readable.
- **panes** fill a fixed area, and these screens scroll and stack on a phone.
- **combobox** could suggest column names, but that would lead the participants.
- **shortcuts** would have only Undo and Redo to run, and those have buttons.
