# What's in the Way

A wedding decorator half empties her storage unit every Friday to reach one crate. This page keeps the unit as an outline, in which rows hold stacks, stacks hold boxes, and boxes hold things. You star what a job needs, and it counts the boxes that you'll have to haul into the corridor. You can then try a better arrangement before you lift anything.

## Running it

It's a web page with no server, written in Stet, whose pages are experimental. It has been tried only in Chromium.

    stet run --watch    # serves the page, and prints its address (needs Node 22.15 or later)
    stet test           # runs the tests, some of them in Chromium
    stet prove          # proves the claims
    stet release        # writes the site to site/dist

A first visit shows a sample unit, with the job Garden wedding chosen and a count of 13.

1. Click the star on Sandbags, at the back of Middle. That box turns green, and the three that it newly puts in the way turn orange.
2. Read the count, which is now "16 boxes to haul into the corridor".
3. Drag String lights on top of Chair sashes, in Left wall. The count falls to 9 before you let go. The page then lists "Put String lights on top of Chair sashes (Left wall).", under "16 → 9 to haul".
4. Once you've made that move in the real unit, choose "Keep this layout". The list goes, and the count stays at 9.

To enter your own boxes, open "My unit" and choose "Start empty".

## What is proved, and what is only tested

These things are proved of the functions in site/src/rules. No proof says that a call will finish. What the page draws, the words that it uses, and what it takes a click, a drag or your typing to mean are all only tested.

- **The count is right.** It counts just the boxes in the way, each once, and the lights and the lifting order agree with it. That order never lists a box before one that blocks it.
- **A move loses, duplicates and repacks nothing.** What's moved ends up where it was sent, and the rest keep their order. A suggested move is allowed, and gives the lower count that it promises. It's only tested that one is found, and that it keeps to its limits.
- **No change puts a heavy box above a fragile one.** These functions refuse a move or an edit only for that, for naming a place that doesn't exist, for adding a box that's there already, for emptying a box into itself, or for not fitting the listed moves. A refusal changes nothing. The two boxes that a move is refused for really would be one above the other. For an edit, that's only tested.
- **An edit changes just what it's about.** A box that's added or updated is there as it was given, and one that's removed is gone. No other box is lost, altered or put out of order, and nothing that's done to a row loses one. Which empty row is removed is only tested.
- **Emptying a box loses no thing, star or mark, and alters no third box.** The box that's left has just the things, stars and marks of both, with its own name, picture and place. It's only tested that a box's form takes the same things to be alike.
- **Saving a form drops a mark or a thing only if you took it away.** It keeps a mark that you added, and each thing that you entered and that it still lists. Any other thing that has been removed meanwhile stays removed. A correction passes a thing's stars to its new name, and to no other. It's only tested which names your typing comes to, which thing you're correcting, and that each thing begins with its own stars and a new one with none.
- **Jobs leave each other alone.** Giving, taking or clearing one job's stars changes nothing else, and clearing takes them all. A change to the list of jobs moves no box and alters no other job. The list refuses only a blank or shared name, removing the only job, or a job that has gone. A new job goes last and has no stars, there's always a job, and no move or edit alters the list. It's only tested which names are blank or shared, and which job is chosen.
- **The listed moves always lead from the real layout to the one that's shown.** Both have the same boxes, stars and contents, and an edit is made to both or refused. It's only tested that two moves of one thing become one, and that starring, renaming and changing the jobs always fit the moves.
- **Loading back loses and duplicates nothing, and never raises the sum of the two counts.** It moves only boxes that came out, within their rows, and nothing moves unless the sum falls. Its button gives the layout that was worked out for the sheet. It's only tested that it finds a lower sum, that no swap would do better, that a row which gains nothing stays as it was, and which job is next.
- **What's saved reads back as it was,** from the browser or from a backup. No two boxes share an id, and nor do two rows or two jobs. It's only tested that each change is saved, that files are downloaded and opened, and that saves from before there were jobs still open.

Two more things are proved of the whole page, by the claims in site/src/app.stet, in Stet's experimental model of a page.

- **Removing or emptying a box, removing a job, and replacing the unit each wait for a yes.** It isn't proved what the question asks, or that there's no other way to lose a box or a job. Undo and Redo can take one away without asking.
- **The page saves only the unit, with its jobs and moves, and the choice of job.** It also sets aside a save that it can't read.

Some rules are checked as the page runs. A save or a backup is checked as it's read, and the sample is checked for crushed boxes and repeated ids as it's built. A change is checked against what other tabs have saved. Each swap for loading back is checked for crushing, and if a bug made one fail, there'd be no sheet.

Everything else is only tested, including search, Undo, dragging, Escape, the side views and unreadable saves. On generated units, the tests compare the count with unloading by hand, emptying with retyping, and loading back with a slow model that tries every swap. They also follow each move's words and each sheet's lines, and see where those lead. Corrections are tried with generated typing and pasting, and each kind of drag is tried by mouse and by finger after six ways of lifting something. Speed is measured by hand.

## The rules

### Stars and the count

- A box is wanted if the chosen job has starred it, or a thing inside it. Click a box to see its things. Wanted boxes are green, and those in the way are orange.
- A box is in the way if it's above a wanted box, or anywhere in a stack in front of one, however short that stack is. Each row is reached from the door by itself, and nothing past its last wanted box comes out.
- The count is of the boxes in the way, each once, and not of the things in them. A wanted box isn't counted even if it blocks another, since it goes to the van. The line under the count gives the total with those.
- The count is for the layout that's shown, and leaves out the lifting that it takes to rearrange. The cheap time to make the moves is while you load back in.
- "Lifting order" is a sheet to print, which lists each box that comes out in the order that you'll meet it. "Close" records nothing, on this sheet or on "Load back".
- The search field finds a box or a thing to star. It lists the first 50 matches, and doesn't say if there are more. It takes curly quotes for straight ones, but tells single from double.

### Boxes, rows and names

- A heavy box can never be anywhere above a fragile one, though one box can be both. A move, a new box or a mark that would break this is refused with the reason. If two boxes really stand that way, restack them.
- A box is removed only after a question. A stack goes when its last box does, and a row can be removed only while it's empty.
- A box's name can have up to 60 characters, and a row's 40. The field cuts a longer one, with no message. A thing's name and a job's have no limit.
- Two names are shared if they differ only in case, extra spaces or the kind of quote, whether single, double, straight or curly. Accents still tell names apart.
- Boxes may share a name, anywhere in the unit. The tip and the listed moves then give such a box's place as it stands just before that move, as in "Linens (Left wall, stack 3, box 2)" or "the Linens stack (Left wall, stack 2)". The menus do the same without the row. Stacks count from the door, and boxes from the top.
- Rows that share a name are yours to rename. Until you do, a move doesn't say which of them it means.

### Moving and dragging

- A box moves with all that it holds. You can drag a box or a stack in the outline, or a box in a side view, and a finger lifts one by resting on it. Every job's count changes before you let go, and Escape cancels.
- A drag moves just what you took hold of, whatever you did before it. Once you let go, the layout and the counts that you see are the saved ones. In the outline, letting go outside the rows drops where the count showed.
- A click or a tap on a handle lifts its box or stack. The next click sets it down there, even if it's on a star or a button, but a click away from the stacks and the floor puts it back. With the keys, press Space on a handle, and then the arrows.
- Starting any drag first puts back whatever is lifted, and lists no move for it. A swipe that only scrolls leaves it lifted.
- A stack and an open box also have buttons that move them. "Move to…" gives the count for each place that it lists.
- A tip may suggest a move that lowers the count, though not always the best. It never starts a new stack, or builds above four boxes unless a stack is that tall already.

### Trying moves

- Your moves are listed until you choose "Keep this layout" or "Put it all back". Moving one thing twice running is listed as one move.
- Stars, edits and jobs are true of the real unit too, so they outlast "Put it all back".
- An edit doesn't fit the listed moves if the real layout can't take it, or if the moves would no longer lead from that to the one that's shown. That can happen when you add a box to a stack that one was taken from. Such an edit asks "Keep this layout?", and is made only on a yes.

### Jobs

- Jobs are a list, in order, which shows each one's count. A new job goes last, and is chosen. A job's pencil renames, moves or removes it.
- A job's name can't be blank, or shared with another job's.
- A job is removed only after a question, and never if it's the only one. Removing the chosen job chooses the first.
- Each job has its own stars, and nothing that's done to one job changes another's. The stars, search, lights, count, tip, sheets and "Clear the stars" are the chosen job's. All jobs share one layout, and one list of moves.
- Every job's stars follow a box that's moved or renamed. What's removed leaves every job, and what's added is in none.

### A box's form

- A thing is ended by Enter, by leaving the field, or by a comma, a semicolon, a line break or a pasted tab. The spaces around it are dropped, and a blank one isn't listed.
- After a straight double quote, a comma, a semicolon or a tab doesn't end a thing until the next such quote. The quotes stay in the name. An inch mark counts as one, so `90" rounds, ivory` is one thing, and so is `90" rounds, 120" rounds`. Enter, leaving the field and a line break always end a thing.
- A box lists each thing once. Two things are the same only if they're spelled exactly alike, so "Napkins" and "napkins" both stay. When two become one, it has the stars of both.
- Click a thing to correct it. Its stars, for every job, end on what you corrected it to and on nothing else, whatever you type or paste. If a correction comes to several things, the first is the corrected one, and the rest are new and follow it. A comma with nothing before it doesn't end a correction.
- A thing that's removed and typed again is a new one, with no stars, even within one form.
- Escape never drops your changes unless you choose Discard. It asks if the form differs from how it opened, even by typing that you haven't yet entered. "Keep editing", or Escape again, returns to the form as you left it. An unchanged form closes at once, and Cancel never asks.
- If you've clicked a thing but haven't altered it, Escape only puts it back in the list.

### Emptying a box

- "Empty into…" tips an open box into another, so that there's one fewer to haul. It lists the other boxes by row, in the outline's order, even those that would be refused. It leaves out a row that has no other box, and is disabled if the unit has none.
- A box is emptied only after a question, and whole or not at all. It's an edit, and one step of Undo. The emptied box is then gone, and no third box is altered.
- The other box keeps its name, picture and place, and is open. It holds its own things and then the emptied one's, in order, each with every job's stars. A thing that both held keeps the earlier place.
- That box also takes the stars and the marks of both. So a job wants it just if it wanted either, and it's heavy or fragile if either was.
- If those marks would crush something, once the emptied box has gone, the refusal says that with the one in it, the other would be heavy or fragile.

### Loading back

- "Load back" is a sheet that gives a place to each box that comes out for the chosen job, to the van or the corridor. Within each row, those boxes refill the places that they left. No other box moves, so every stack is as tall as before.
- It lowers the sum of two counts. One is the chosen job's, for when the van returns, and the other is the next job's, which is the first of the other jobs. The sum never rises. It may not be the lowest possible, but no allowed swap of two of those boxes within a row lowers it. A row whose sum doesn't fall goes back as it was, and the same unit and jobs always give the same sheet.
- Each row is listed in carrying order, with the furthest stack first, from the bottom up. A row from which nothing comes out is left out. A box with a shared name also says where it came from, in the layout that's shown. The side views are colored for the chosen job.
- "I've loaded it this way" makes that the real layout, with just the counts that the sheet gave and no moves listed, as one step of Undo.
- While moves are being tried, the sheet starts from the layout that's shown, and lists those moves first. Its button then asks "Keep this layout?".
- If nothing would change, the sheet says "Put everything back as it was." and has no such button, even while moves are being tried. "Keep this layout" still keeps those.

### Saving, backups and Undo

- Each change is saved, but only in this browser, and the choice of job outlasts a reload too. A browser that's killed can lose its last minute of saves, and a backup is the protection against that.
- "My unit" downloads a backup of the unit, with its jobs and moves. After a question, it also replaces the unit with a backup, the sample or an empty unit, each of which opens on its first job.
- An empty unit has one job, "Next job". So does a save or a backup from before there were jobs, and that job has its stars.
- A save or a backup can't be read if it has an empty stack, a heavy box above a fragile one, a repeated id, no job, or moves that don't lead to its layout. In place of such a save, the page shows the sample and says so.
- "Download the unreadable save", in "My unit", gives that text exactly as it was, before and after the page saves over it. If there have been several, it gives the latest, and each earlier one has a button of its own. A text that comes twice is set aside once, and the page never removes one.
- Undo reaches back up to 200 changes, including those to jobs, but not past a reload. Choosing a job isn't a step, but undoing a change to the list of jobs brings back the choice from before it.

### Other tabs

- Tabs share the unit, but each has its own choice of job, and a new tab starts with the latest. A change in another tab ends what this one can undo.
- A change is refused if another tab has saved one that this tab hasn't shown yet. But a browser has no lock on its storage, so of two changes made in the same instant, one may be lost.
- A yes is only for what you were asked about. If another tab has changed that, nothing happens, and the page says so. For removing or emptying a box, that means altering or removing a box that the question names, but not moving it or changing a third. For removing a job, or "Keep this layout?", it means any change. A job's new name is refused in the same way if another tab has renamed or removed that job.
- An open sheet, and "Where" in a new box's form, follow another tab's changes with no notice. A form closes if its box goes, or the row that it's adding to, and what was typed in it is lost.
- If another tab changes a box while its form is open, Save changes only what you changed. It asks first if the box now has another name, since it may be another box.
- A thing that another tab has removed stays removed, unless you entered or corrected one of that name and the form still shows it. You've entered a thing even if it was listed already, or if you clicked it and then pressed Enter or left the field without altering it. After Escape, you haven't.
- If two tabs correct one thing differently, both names stay, and the first that's saved has the stars.
- A version of the page from before there were jobs treats what this one saves as unreadable, so reload any tab that's still open on it.

### Size and looks

- The page is meant for up to about 200 boxes, of which a job needs about 20. There's no limit on a row's length or a stack's height, for now.
- At that size the tip, which is worked out at every change, is quick enough. "Load back" opens within about two seconds, and took under one when it was measured. Nothing of it is worked out while it's closed.
- In the side view of a row of up to twelve stacks, on a desk or a phone, a box's picture, star and marks don't overlap. A box that's too narrow for them all loses its picture first, and then its star.
- On a phone, the list of jobs doesn't bury the outline, however many there are.
- The page is sunny in dark mode too.

## The code

It's all in site/src, and each file's tests are beside it.

- **rules/** has plain types and functions, with their claims, and some lemmas in rules/proofs/. A `Plan` always keeps its rules, and a `SavedPlan` is what's stored, which may not. A star is a job's id, kept on the box or the thing, and `reach.count` is the count. listing.stet follows the things in a box's form, and revising.stet says what Save does. For loading back, swaps.stet searches, with no proof, and loading.stet makes the swaps.
- **state/** has what the page knows. current.stet keeps the plan in the browser, changes.stet makes every change to it, and questions.stet asks before those that need a yes. The other files have the history for Undo, the chosen job, the open box and the unreadable saves.
- **boards.stet and carrying.stet** follow drags, in the outline and in the side views, and preview.stet works out what a drop would do.
- **views/** draws, and a view that several others share has a file of its own.
- **testing/** has what the page tests share, to open a tab, drag, fill in a form and read the page back.

These workarounds each have their full reason in a comment beside the code.

- lifted.stet sends a click and repeats a press, because a sortable board can't be told to cancel a lift. Stet counts that as using `Navigation`, though the page goes nowhere.
- views/things_field.stet hears the field before MultiSelect does, and `names_in` in rules/listing.stet copies its rule for what ends a thing, because MultiSelect doesn't tell of a thing that's listed already.
- views/box_form.stet listens for Escape while it asks about discarding, because Chromium would send that key to the form as well.

The page uses Stet's look, icons, extra/sortable, extra/undo and uploads, and the widgets dialog, toasts, menus, tooltips, shortcuts and combobox. It leaves extra/tree_view, whose movable tree tells of a move only at the drop, so the count couldn't follow a drag. Nor can that tree say that a row takes stacks but can't itself be moved, so the outline is two nested sortable boards. The list of jobs leaves widgets/tabs, since each job has a menu of its own, which a tab can't hold. It also leaves extra/sortable, since the list runs down on a desk and scrolls sideways on a phone, and a job moves just one place at a time.
