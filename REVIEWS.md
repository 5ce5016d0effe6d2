# Reviews

## 2027-01-08, of commit a738349

### What I tried

I drove the built page in Chromium, with mouse, key and clipboard events.

- About 470 random steps on 20 generated units: drags in the outline and the side views, tips, stars, emptying, loading back, Undo and "Put it all back". A separate model checked the boxes, the counts, crushing, the listed moves' words, the sheet's lines, and that no swap beats the sheet. It never disagreed.
- Some 45 ways to add, paste and correct things in a box's form, and seven things that a second tab can do meanwhile. All three bugs are in that form.
- Backups that were cut short, empty, old, altered, opened twice or began with a byte order mark, a save that was cut short, odd names, Ctrl+Z under a dialog, a phone's screen, and printing a sheet of 168 lines. I found nothing wrong.
- Units of about 200 boxes, in five rows, in one row and as 200 stacks, and with 30 jobs. No step took over 0.8 s.

I didn't try another browser, or dragging by touch.

### Bugs, worst first

Each starts from the sample, with Garden wedding chosen. None of them gives a warning.

**1. Correcting a thing that has an inch mark and a comma moves its star to another thing, or drops it.**

- Input: edit Sandbags, enter `90" rounds` and `90" rounds, ivroy`, each with Enter, and Save. Star the second. Edit the box again, click that thing, correct it to `90" rounds, ivory`, press Enter, and Save.
- Right: `90" rounds, ivory` has the star, and `90" rounds` has none. README.md says that every job's stars follow "a thing that's corrected".
- Seen: `90" rounds` has the star, and the corrected thing has none. "Lifting order" says `Sandbags for 90" rounds`, so she'd take the wrong cloths.
- Input: instead enter `90" rounds, ivory` and `90" rounds, ivroy`, and star the second for Barn dance, whose count becomes 18. Go back to Garden wedding, and make the same correction.
- Right: one thing is left, with Barn dance's star, and the count stays 18. README.md says that it's "listed once, with the stars of both".
- Seen: one thing is left, with no star. Barn dance no longer wants the box, and counts 14.

**2. Correcting a thing by pasting another's name and a line break drops its star.**

- Input: edit Garlands, click Eucalyptus, select its text, paste `Ivy` followed by a line break, as a whole line that's copied from a list has, and Save.
- Right: Ivy has Eucalyptus's star, and the count stays 13, by the same rule. That's what happens if `Ivy` is typed.
- Seen: the box holds Olive branches and Ivy, with no star. It's no longer wanted, and the count is 9.
- Also, pasting the two lines `Ivy` and `Ferns` there stars Ferns and not Ivy, though typing `Ivy, Ferns` stars Ivy.

**3. Save drops a thing that she has just entered, if another tab has removed one of that name.**

- Input: open Garlands' form in one tab. In a second tab, remove Ivy from Garlands, and Save. In the first, correct Eucalyptus to `Ivy`, press Enter, and Save.
- Right: the box holds Olive branches and Ivy, which has Eucalyptus's star, as the form showed, and the count stays 13. Or else the page refuses and says why. Neither tab removed the starred thing, and README.md says that Save drops a thing "only if you took it away, whatever another tab has done meanwhile".
- Seen: the box holds only Olive branches. The starred thing is gone under both names, and the count is 9.
- Also, if the first tab instead removes Ivy and types it again, the form says "Added: Ivy", but Ivy isn't saved. README.md says that such a thing is a new one, and that "one that you added is there".

### For the owner to decide

1. **Should a comma end a thing?** The form says only "Press Enter after each one, or paste one on each line." But the three lines `Napkins, blue`, `Napkins, red` and `Runners, blue` become Napkins, blue, red and Runners. Correcting Fairy lights to `1,000 fairy lights` gives a starred `1`, and `000 fairy lights` with no star. She can see this before she saves.
2. **Should "Start empty" promise so much?** It says that Undo brings the unit back "until you leave the page". One change in another tab, such as "Add a row", disables Undo, and the old unit is then gone for good. README.md gives that limit, but the question doesn't.
3. **Should an open "Load back" sheet say that it has changed?** If another tab stars Arch bases, the sheet's places change with no notice. "I've loaded it this way" then records those, and not the ones that she may have printed.
4. **Should a form's typing outlast its box?** If another tab empties Drapes while its form is open, the form closes, and the things that were entered in it are lost with no message.
5. **What if two tabs correct the same thing?** Eucalyptus, corrected to Silver eucalyptus in one tab and then to Gum in the other, becomes two things. Only Silver eucalyptus has the star.
6. **Should a refusal to empty a box say "would be"?** Emptying Sandbags into Disco balls is refused with "“Disco balls” is heavy", though that box isn't, and Sandbags isn't named.

## 2027-01-08, a second review, of commit fec3bb2

The code is the same as above, so that review's bugs and questions still stand. These are numbered on from them.

### What I tried

I drove the released page in Chromium, where the first review hadn't looked.

- Dragging by emulated touch (resting, swiping, a second finger, a canceled touch, scrolling at the edge), by the keys, and by clicking a handle and then a place. Each works alone. Both bugs come from starting a drag while a handle is still lifted.
- About 3,300 random clicks, keys and drags in two tabs, some during the other's drag, with the drawn layout and each job's count checked against the save. Nothing panicked, and no box was lost. The count jumped at five drops, each after a click on a handle, which led to the bugs below.
- Double clicks on questions, Ctrl+Z during a drag and in a menu, a held Escape, typing through an input method, pasted lists with inch marks, odd job names and searches, and long menus on a phone. I found nothing wrong.
- Storage that's full or blocked, which the page reports, and a tab that was frozen or gone back to, which catches up.
- 200 boxes with 4,000 things and up to 600 listed moves. No step took over 0.6 s.

I didn't try another browser, a real phone, or a screen reader.

### Bugs, worst first

Each starts from the sample, with Garden wedding chosen. Neither gives a warning. A handle is the six dots at the left of a box or a stack, and one click on it lifts that.

**4. After a click on a box's handle, dragging a box moves its whole stack, and the page then shows a layout and a count that aren't the unit's.**

- Input: click the handle of String lights once. Then drag String lights, by that handle or by its card, to the top of Left wall's first stack, and let go.
- Right: "Put String lights on top of Chair sashes (Left wall)." is listed, and the count is 6, both before and after letting go. That's what the same drag does without the click, and SPEC.md has a box or a stack go where it's dragged.
- Seen: the count stays 13 during the drag. The move that's made and saved is "Put the Brass lanterns stack by the door (Left wall).", so Brass lanterns and Arch bases go too.
- Seen next: the outline and the side view draw String lights, still lifted, between Bud vases and Silk flowers, where she never put it. The count says 12, while "Trying 1 move" says "13 → 7 to haul". That lasts until she does something else. "Keep this layout" then keeps another layout than the one that was drawn, with String lights under Brass lanterns and a count of 7.
- The stack also moves if the click was on another box's handle, such as Cake table's, or if the box was lifted with Space. On a phone, tap the handle of Silk flowers, and then rest on that box and drag it above Chair sashes: the Bud vases stack goes to the door.

**5. While a handle is lifted, the count doesn't follow a drag in a side view, and on a phone it's still wrong after the drop.**

- Input: at 390 pixels wide, by touch, tap the handle of Chair sashes. Then, in Left wall's side view, rest on String lights, drag it on top of Chair sashes, and let go.
- Right: the count is 6 during the drag and after it, and String lights is drawn on top, as without the tap. README.md says that "the count changes before you let go", and SPEC.md that a drag "changes the count at once".
- Seen: the count stays 13 during the drag, and is 7 after it, beside "13 → 6 to haul". The listed move puts String lights on top of Chair sashes, but the outline and the side view draw it underneath, with Chair sashes still lifted and in the way. If the tap was on String lights' own handle, the count stays 13 after the drop.
- With a mouse, the count is right after the drop, but stays 13 before it. Dragging Arch bases over Bud vases doesn't show "Not there" either. The count also stays 13 while a stack is dragged in the outline with a box's handle lifted.

### For the owner to decide

7. **Should a click on a handle turn the next click into a move?** Click the handle of Garlands, and then the star of Easels. Easels isn't starred, and Garlands goes under Table signs. The box does look lifted, and the move is listed, but README.md doesn't mention this way to move.
8. **Should letting go outside the rows call a drag off?** Silk flowers, dropped below the panels at the right, goes to the floor at the back of Right wall. Garlands, dragged from the outline onto Sandbags in Middle's side view, goes to the floor by Middle's door. The count does show it beforehand.
9. **Should the search say that there are more than 50 matches?** With Linens 1 to Linens 59, and then a box called just Linens, "linens" lists the first 50, without that box or any sign that the list is cut short.
10. **Should a long name be cut with no message?** Pasting a 77-character name that ends "box 2 of 3" saves its first 60 characters. The limit isn't in README.md, nor is a row's, of 40.
11. **Should "Where" follow the stack that she picked?** "Add box" for Middle says "Stack 3, on top of Winter wreaths". If another tab moves that stack toward the door, it becomes "Stack 3, on top of Cake table", with no notice.
