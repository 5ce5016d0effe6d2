# What's in the Way

An outline of a storage unit that shows how many boxes you'll have to haul into the corridor to reach the ones that you need. Rows hold stacks in order from the door, stacks hold boxes from the top down, and boxes hold things. It's a web page with no server, written in Stet, whose pages are experimental. It has been tried only in Chromium.

    stet run --watch    # serves the page, and prints its address (needs Node 22.15 or later)
    stet test           # runs the tests, some of them in Chromium
    stet prove          # proves the claims
    stet release        # writes the site to site/dist

## Using it

- **Choose a job** in the list, which gives each one's count. Its pencil renames, moves or removes it.
- **Star** a box, or click it and star a thing inside, or find a thing with the search field, which lists the first 50 matches. Wanted boxes turn green, and whatever is above them or in front of them turns orange.
- **Drag** a box or a stack in the outline, or a box in a side view. The count changes before you let go, and Escape cancels. A finger rests on a box to lift it. Or click a handle to lift it, and the next click sets it down. With the keys, press Space on a handle, and then the arrows.
- **Or use the buttons** on a stack or an open box. "Move to…" gives the count for each place that it lists, and a tip may suggest a move.
- **"Empty into…"** on an open box tips it into another, so that there's one fewer to haul.
- **Your moves are listed** until you keep the layout or put it all back. "Lifting order" is a list to print and take along.
- **"Load back"** is a sheet that says where to put each box that came out, so that there's less to haul when the van returns, and for the next job.
- **"My unit"** starts an empty unit in place of the sample, and has backups. The unit is saved only in this browser. Undo reaches back up to 200 changes, but not past a reload or a change in another tab.

## Its rules

### Proved

These are proved of the functions in site/src/rules. No proof says that a call will finish, or covers what the page draws, the words that it uses, or what it takes a click, a drag or your typing to mean.

| The rule | Where the proof stops, and tests take over |
|-|-|
| **A move loses and duplicates nothing.** The unit has the same boxes afterward, each with the same contents. What's moved ends up where it was sent, and the rest keep their order. | Which move a drag or a button means |
| **No move or edit puts a heavy box anywhere above a fragile one.** | A stack from a file, which is checked as it's read |
| **A move is refused only if it would break that rule,** or names a place that doesn't exist. The two boxes that it's refused for really would be one above the other. An edit is refused only for the same reasons, for adding a box that's there already, for emptying a box into itself, or for not fitting the listed moves. A refusal changes nothing. | Which two boxes an edit's refusal names, and refusing a change because another tab has made one |
| **The boxes in the way are exactly the unwanted ones above or in front of a wanted box, each listed once.** If a box comes out, then so do the one that rests on it and the stack that stands before it. Nothing past a row's last wanted box comes out. | Drawing the count, and following a drag with it |
| **The lights and the lifting order agree with that count.** The order lists each of those boxes and each wanted one once, and none before a box that blocks it. | Drawing them |
| **Giving or taking one job's star changes nothing else about a box, and no other job's stars.** Clearing a job's stars takes them all, and leaves each box in its place with its name, marks, things and other jobs' stars. | Which box and which job a click or a search means |
| **Adding, renaming, moving or removing a job changes no other job's stars, and moves no box.** A new job goes last and has no stars, and the other jobs keep their names and order. The list refuses only a blank or shared name, removing the only job, or a job that has gone. There's always a job, and moves, edits, keeping and putting back leave the list alone. | Which names count as blank or shared, which job is chosen, and that adding or removing a job always fits the listed moves |
| **Loading back moves only boxes that came out, within their own rows, and loses, duplicates and crushes nothing.** Every stack is as tall as before. The sum of this job's count and the next job's never rises, and nothing moves unless it falls. The sheet's button gives the layout that's worked out for the sheet, with the same jobs and stars and no moves listed. | That it finds a lower sum at all, that no swap would lower it further, and that each row whose own sum doesn't fall stays as it was. Also which job is next, and the sheet's lines, counts and side views |
| **A box that's added or updated is there just as it was given, and one that's removed is gone.** No other box is lost, altered or put out of order, and nothing that's done to a row loses one. | Which empty row is removed |
| **Emptying a box loses no thing, and alters no third box.** The emptied box is gone, and the other keeps its name, picture and place. It lists its own things and then the emptied one's, each name once, with just the stars that it had in either. It has the marks and the stars of both boxes, so a job wants it exactly if it wanted either. If it's refused, nothing changes. | Which boxes the menu lists and what it calls them, which two a pick means, that a box's form judges things the same way, and that the box that's left is open |
| **Saving a box's form drops a mark or a thing only if you took it away,** whatever another tab has done meanwhile. It keeps a mark that you added, and each thing that you entered and that the form still lists. A thing that another tab removed stays removed unless you entered it. | Which names your typing or pasting has entered |
| **In that form, a correction passes all that a thing stood for to its new name, and to no other.** Each thing that the form lists is given every job's stars from the things that it stands for, and no others. | Which thing you're correcting, and which names your typing or pasting comes to. Also what each thing stands for to begin with, and so that a new one has no stars |
| **No two boxes share an id, no two rows, and no two jobs.** | The sample, which is checked as it's built |
| **The listed moves always lead from the real layout to the one that's shown,** and both have the same boxes, stars and contents. An edit is made to both. It doesn't fit the moves, and is refused, if the real layout can't take it, or if the two then differ and the moves no longer lead from one to the other. | That each move's sentence describes it rightly. Asking "Keep this layout?" for an edit that doesn't fit, and that starring or renaming always fits. That two moves of one thing become one, and the buttons that keep or put back |
| **What's saved reads back as it was,** with its jobs and listed moves, from the browser or from a backup. | That each change is saved, that a file is downloaded or opened, and reading what was saved before there were jobs |
| **A suggested move is allowed, and gives the lower count that it promises.** | That one is found at all, and its limits on new and tall stacks. It may not be the best |

Two more rules are proved of the whole page, by claims in site/src/app.stet, in Stet's experimental model of a page.

- **Removing or emptying a box, removing a job, and replacing the unit each wait for a yes.** What the question asks isn't proved. Nor is it proved that there's no other way to lose a box or a job: Undo and Redo can take one away without asking.
- **The page saves only the unit, with its jobs and moves, and which job is chosen.** It also sets aside a save that it can't read.

### Checked as the page runs

- A saved plan or a backup is refused as it's read if it has an empty stack, a heavy box above a fragile one, a repeated id, no job, or moves that don't lead to its layout. In place of such a saved plan the page shows the sample and says so, and it sets the text aside before it saves over it.
- The sample is checked for crushed boxes and repeated ids each time that it's built.
- Once you've agreed to remove or empty a box, the page checks that each box is still the one that you were asked about. For a job, or for "Keep this layout?", it checks that nothing has changed since it asked.
- Each swap that's proposed for loading back is checked for crushing as it's made. One that failed would be a bug, and there'd be no sheet.

### Only tested

The table's second column, and also search, undo, what Escape does to a form, the side views, downloading an unreadable save, and two tabs at once. On generated units, the count, the lights and the lifting order that the page draws are compared with unloading each row by hand. On generated units whose boxes share names, no two moves read the same, and each one's words lead to just what's moved and to its new neighbor. Emptying a box is compared with retyping it, on generated units. Each kind of drag is tried by mouse and by finger after six ways of lifting something, and what's then drawn is compared with a reload. For generated typing and pasting, a correction's stars are checked against the things that the same strokes give in an empty box. Loading back is compared with a slow model that tries every swap, and on generated units, following the sheet's lines gives the layout and the counts that the page then has. The sheet's speed is measured by hand: with 200 boxes and 20 in each job, it opened in under a second.

## The owner's rules and limits

- A heavy box above a fragile one is refused when you add or mark a box, just as in a move. If two really stand that way, restack them.
- If an edit doesn't fit the listed moves, as when a box is added to a stack that one was taken from, it's made only if you agree to keep the layout that's shown.
- Boxes may share a name. A name is shared if any other box in the unit has it, ignoring case, extra spaces and the kind of quote. In the tip and the listed moves, such a box gets its place as it stands just before that move, as in "Linens (Left wall, stack 3, box 2)", and a stack that's named after it reads "the Linens stack (Left wall, stack 2)". Stacks count from the door, and boxes from the top. "Move to…" does the same without the row.
- Rows that share a name are yours to rename. Until you do, a move doesn't say which of them it means.
- Escape never drops your changes to a box's form unless you choose Discard. If the form differs from how it opened, even by a thing or a correction that's typed but not yet entered, Escape asks. "Keep editing", or Escape again, returns to the form as you left it. An unchanged form closes at once, and Cancel never asks.
- In the side view of a row of up to twelve stacks, on a desk or a phone, a box's picture, star and marks don't overlap. A box that's too narrow for them all loses its picture first, and then its star.
- A wanted box isn't in the corridor count, even if it blocks another, since it goes to the van. The line under the count gives the total with those.
- The count is for the layout that's shown, and leaves out the lifting that it takes to rearrange. The cheap time to make the moves is while loading back in.
- There's no limit on a row's length or a stack's height, for now.
- The page is meant for a unit of up to about 200 boxes, of which a job needs about 20. The tip is worked out at every change, which is quick enough for that.
- A box's name can have up to 60 characters, and a row's 40. The field cuts a longer one, with no message. A thing's name and a job's have no limit.
- Search lists the first 50 matches, and doesn't say if there are more.
- An open sheet, and "Where" in a new box's form, follow another tab's changes with no notice. A form closes if its box goes, or the row that it's adding to, and what was typed in it is lost.
- If a saved unit can't be read, "My unit" offers "Download the unreadable save", which gives its text exactly as it was, before and after the page saves over it.
- A browser that's killed can lose its last minute of saves. A backup is the protection against that.

### Dragging

- A drag moves just what you took hold of, whatever you did before it. Once you let go, the layout and the counts that you see are the saved ones.
- A click or a tap on a handle lifts its box or stack, and the next click sets it down there, even if it's on a star or a button. A click away from the stacks and the floor puts it back.
- Starting any drag first puts back whatever is lifted, by click, tap or keys, and lists no move for it. A swipe that only scrolls leaves it lifted.
- In the outline, letting go outside the rows drops where the count showed. Escape is the way to call a drag off.

### The things in a box's form

- A thing is ended by Enter, by leaving the field, or by a comma, a semicolon, a line break or a pasted tab. The spaces around it are dropped, and a blank one isn't listed.
- After a straight double quote, a comma, a semicolon or a tab doesn't end a thing, until the next such quote. The quotes stay in the name. An inch mark counts as one, so `90" rounds, ivory` is one thing, and so is `90" rounds, 120" rounds`. Enter, leaving the field and a line break always end a thing.
- A corrected thing's stars, for every job, end on what you corrected it to and on nothing else, whatever its characters, typed or pasted. If a correction comes to several things, the first is the corrected one and the rest are new.
- Every thing that you entered or corrected, and that the form still shows, is in the box after Save, even if another tab has removed one of that name. One that you haven't touched stays removed.
- If two tabs correct one thing differently, both names stay, and the first that's saved has the stars.

### Jobs

- Jobs are a list, in order. A new one goes last, and is chosen. A job is removed only after a question, and never if it's the only one. Removing the chosen job chooses the first.
- A job's name can't be blank, or shared with another job, as that's judged for boxes.
- Each job has its own stars, on boxes and on things, and nothing that's done to one job changes another's. The stars, search, lights, count, tip, "Lifting order" and "Clear the stars" are the chosen job's. There's one layout, and one list of tried moves, for all jobs.
- The list shows every job's count, and all of them follow a drag. On a phone it doesn't bury the outline, however many jobs there are.
- Every job's stars follow a box that's moved or renamed, and a thing that's corrected. What's removed leaves every job, and what's added is in none.
- Jobs are saved, backed up, undone and safe in two tabs, and outlast "Put it all back". The choice of job outlasts a reload.
- A save or a backup from before there were jobs opens with one, "Next job", which has its stars. An empty unit starts with that job too.

### Loading back

- "Load back" gives a place to each box that comes out for the chosen job, to the van or the corridor. Within each row, those boxes refill the places that they left. No other box moves, and nothing is lost, duplicated or crushed.
- It lowers the sum of two counts: the chosen job's, for when the van returns, and the next job's, which is the first of the other jobs. The sum never rises. It may not be the lowest possible, but no allowed swap of two of those boxes within a row lowers it. A row whose sum doesn't fall goes back as it was. The same unit and jobs always give the same sheet.
- Each row is listed in carrying order: the furthest stack first, from the bottom up. A box with a shared name also says where it came from.
- "I've loaded it this way" makes that the real layout, with just the counts that the sheet gave and no moves listed, as one step of Undo. If nothing would change, the sheet says "Put everything back as it was." instead.
- While moves are being tried, the sheet starts from the layout that's shown, and lists those moves first. Its button then asks "Keep this layout?".
- "Close", here and on "Lifting order", records nothing.
- With 200 boxes and 20 in each job, the sheet opens within about two seconds. Nothing of it is worked out while it's closed.

### Emptying a box

- "Empty into…" lists the other boxes by row, in the outline's order. One with a shared name gives its place, as in "Move to…". It's disabled if there's no other box.
- A box is emptied only after a question, and whole or not at all. It's then gone, and so is its stack if it stood alone. The other keeps its name, picture and place, and is open. No third box is altered.
- The box that's left holds its own things and then the emptied one's, in order, each with every job's stars. A thing that both held is listed once, in the earlier place, with the stars of both.
- A job that starred either box itself stars the one that's left. So a job that wanted either wants that one, and no other job does.
- It's heavy if either box was, and fragile if either was. If that would put a heavy box above a fragile one, once the emptied box has gone, it's refused with the reason, which says that with the one in it, the other would be heavy or fragile.
- It's one step of Undo. It's an edit, so it outlasts "Put it all back", and asks "Keep this layout?" if it doesn't fit the listed moves.
- If another tab alters or removes either box while you're being asked, nothing changes and the page says so.

## Where the brief is silent

- The count is of boxes, and not of the things in them.
- Each row is reached from the door by itself, and every box of a nearer stack comes out, however short that stack is.
- A box can be both heavy and fragile. A thing that's typed twice in one box is listed once.
- In a shared name, single and double quotes count as alike, as straight and curly ones do. Accents still tell two names apart.
- A stack goes when its last box does. A tip never starts a new stack, or builds above four boxes unless a stack is that tall already.
- Stars and edits outlast "Put it all back".
- If another tab changes a box while its form is open, Save changes only what you changed, and asks first if the box now has another name, since it may be another box. If it does so while you're being asked to remove the box, nothing is removed and the page says so. A change is refused if another tab has saved one that this tab hasn't shown yet. But a browser has no lock on its storage, so of two changes made in the same instant, one may be lost.
- If you've clicked a thing in a box's form to correct it, but haven't altered it, Escape only puts it back in the list.
- If more than one save has been unreadable, "Download the unreadable save" gives the latest, and each earlier one has a button of its own. A text that comes a second time is set aside only once. The page never removes one.
- Each tab has its own choice of job, and a new tab starts with the latest. Choosing isn't a step of Undo, but undoing a change to the list of jobs brings back the choice from before it. A backup, the sample and an empty unit open on their first job.
- If another tab changes anything while you're being asked to remove a job, or renames or removes a job while you're renaming it, nothing is changed and the page says so.
- A thing that's removed and typed again is a new one, with no stars, even within one form. One that's corrected to the name of another in its box is listed once, with the stars of both.
- You've entered a thing even if the form listed it already, or if you clicked it and then pressed Enter or left the field without altering it. After Escape, you haven't.
- The rest of a pasted correction is listed just after the thing that was corrected. A comma with nothing before it doesn't end a correction.
- "Load back" leaves out a row from which nothing comes out. Where a box "came from" is its place in the layout that's shown, and its side views are colored for the chosen job. If nothing would change, there's no button even while moves are being tried, and "Keep this layout" still keeps those.
- When a box is emptied, two things are the same only if they're spelled exactly alike, as in a box's form. So "Napkins" and "napkins" both stay.
- "Empty into…" offers even a box that would be refused for crushing, and leaves out a row that has no other box. Another tab may move either box, or change a third, while you're being asked, and the emptying still goes ahead.
- A version of the page from before there were jobs can't read what this one saves, and treats it as an unreadable save. So reload any tab that's still open on it.
- The page is sunny in dark mode too.

## The code

In site/src, rules/ has plain types and functions, with some lemmas in rules/proofs/. A `Plan` always keeps its rules, and a `SavedPlan` is what's stored, which may not. A star is a job's id, kept on the box or the thing. For loading back, swaps.stet searches, with no proof, and loading.stet makes the swaps. state.stet holds the plan and makes every change, boards.stet and carrying.stet follow drags, lifted.stet puts back what's lifted when one starts, preview.stet works out what a drop would do, and views/ draws.

It uses Stet's look, icons, extra/sortable, extra/undo and uploads, and the widgets dialog, toasts, menus, tooltips, shortcuts and combobox. It leaves extra/tree_view, whose movable tree tells of a move only at the drop, so the count couldn't follow a drag, and has no way to say that a row takes stacks but can't itself be moved. The outline is two nested sortable boards instead. A board can't be told to put a lifted row back, and starts no drag while it has one, so lifted.stet sends it a click and then repeats the press. Stet counts sending an event as using `Navigation`, though the page goes nowhere. MultiSelect doesn't tell of a thing that's listed already, so `names_in` has its own copy of the rule for what ends one. The list of jobs leaves widgets/tabs, since each job has a menu of its own, which a tab can't hold, and extra/sortable, since the list runs down on a desk and scrolls sideways on a phone, and a job moves just one place at a time.
