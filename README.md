# What's in the Way

An outline of a storage unit that shows how many boxes you'll have to haul into the corridor to reach the ones that you need. Rows hold stacks in order from the door, stacks hold boxes from the top down, and boxes hold things. It's a web page with no server, written in Stet, whose pages are experimental. It has been tried only in Chromium.

    stet run --watch    # serves the page, and prints its address (needs Node 22.15 or later)
    stet test           # runs the tests, some of them in Chromium
    stet prove          # proves the claims
    stet release        # writes the site to site/dist

## Using it

- **Star** a box, or click it and star a thing inside, or find a thing with the search field. Wanted boxes turn green, and whatever is above them or in front of them turns orange.
- **Drag** a box or a stack in the outline, or a box in a side view. The count changes before you let go, and Escape cancels. A finger rests on a box to lift it. With the keys, press Space on a handle, and then the arrows.
- **Or use the buttons** on a stack or an open box. "Move to…" gives the count for each place that it lists, and a tip may suggest a move.
- **Your moves are listed** until you keep the layout or put it all back. "Lifting order" is a list to print and take along.
- **"My unit"** starts an empty unit in place of the sample, and has backups. The unit is saved only in this browser. Undo reaches back up to 200 changes, but not past a reload or a change in another tab.

## Its rules

These are proved, of the functions in site/src/rules, for calls that return.

- **A move loses and duplicates nothing.** The unit has the same boxes afterward, each with the same contents. What's moved ends up where it was sent.
- **No stack ever has a heavy box anywhere above a fragile one,** whether it was moved, edited or read from a file.
- **A move is refused only if it would break that rule,** or names a place that doesn't exist. A refused move or edit leaves the plan as it was.
- **The boxes in the way are exactly the unwanted ones above or in front of a wanted box, each listed once.** If a box comes out, then so do the one that rests on it and the stack that stands before it.
- **Adding, editing or removing one box loses or alters no other,** and nothing that's done to a row loses a box.
- **A suggested move is allowed, and gives the lower count that it promises.** That one is found at all is only tested, and it may not be the best.

The rest is only tested. That includes which move a drag or a button means, the figures, lights and lists that the page draws, the wording of refusals and instructions, that the listed moves lead to the layout that's shown, search, undo, saving and backups.

## Where the brief is silent

- The count is of boxes, and not of the things in them. A wanted box that blocks another isn't counted, since it goes to the van. The line under the count gives the total with those.
- Each row is reached from the door by itself, and every box of a nearer stack comes out, however short that stack is.
- The count is for the layout that's shown, and leaves out the lifting that it takes to rearrange. The cheap time to make the moves is while loading back in.
- A box can be both heavy and fragile. Adding or marking a box is refused like a move if something would be crushed.
- A stack goes when its last box does. There's no limit on a row's length or a stack's height, but a tip never starts a new stack, or builds above four boxes unless a stack is that tall already.
- Stars and edits outlast "Put it all back". If an edit doesn't fit the listed moves, as when a moved box is removed, the layout that's shown is kept and the page says so.
- The page is sunny in dark mode too.

## The code

In site/src, rules/ has plain types and functions. state.stet holds the plan and makes every change, boards.stet and carrying.stet follow drags, preview.stet works out what a drop would do, and views/ draws.

It uses Stet's look, icons, extra/sortable, extra/undo and uploads, and the widgets dialog, toasts, menus, tooltips, shortcuts and combobox. It leaves extra/tree_view, whose movable tree tells of a move only at the drop, so the count couldn't follow a drag, and has no way to say that a row takes stacks but can't itself be moved. The outline is two nested sortable boards instead.
