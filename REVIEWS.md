# Reviews

## 2027-01-08, of commit a738349

### What I tried

I drove the built page in Chromium, with mouse, key and clipboard events.

- About 470 random steps on 20 generated units: drags in the outline and the side views, tips, stars, emptying, loading back, Undo and "Put it all back". A separate model checked the boxes, the counts, crushing, the listed moves' words, the sheet's lines, and that no swap beats the sheet. It never disagreed.
- Some 45 ways to add, paste and correct things in a box's form, and seven things that a second tab can do meanwhile. All three bugs are in that form.
- Backups that were cut short, empty, old, altered, opened twice or began with a byte order mark, a save that was cut short, odd names, Ctrl+Z under a dialog, a phone's screen, and printing a sheet of 168 lines. I found nothing wrong.
- Units of about 200 boxes, in five rows, in one row and as 200 stacks, and with 30 jobs. No step took over 0.8 s.

I didn't try another browser, or dragging by touch.

### Bugs, worst first

Each starts from the sample, with Garden wedding chosen. None of them gives a warning.

**1. Correcting a thing that has an inch mark and a comma moves its star to another thing, or drops it.**

- Input: edit Sandbags, enter `90" rounds` and `90" rounds, ivroy`, each with Enter, and Save. Star the second. Edit the box again, click that thing, correct it to `90" rounds, ivory`, press Enter, and Save.
- Right: `90" rounds, ivory` has the star, and `90" rounds` has none. README.md says that every job's stars follow "a thing that's corrected".
- Seen: `90" rounds` has the star, and the corrected thing has none. "Lifting order" says `Sandbags for 90" rounds`, so she'd take the wrong cloths.
- Input: instead enter `90" rounds, ivory` and `90" rounds, ivroy`, and star the second for Barn dance, whose count becomes 18. Go back to Garden wedding, and make the same correction.
- Right: one thing is left, with Barn dance's star, and the count stays 18. README.md says that it's "listed once, with the stars of both".
- Seen: one thing is left, with no star. Barn dance no longer wants the box, and counts 14.

**2. Correcting a thing by pasting another's name and a line break drops its star.**

- Input: edit Garlands, click Eucalyptus, select its text, paste `Ivy` followed by a line break, as a whole line that's copied from a list has, and Save.
- Right: Ivy has Eucalyptus's star, and the count stays 13, by the same rule. That's what happens if `Ivy` is typed.
- Seen: the box holds Olive branches and Ivy, with no star. It's no longer wanted, and the count is 9.
- Also, pasting the two lines `Ivy` and `Ferns` there stars Ferns and not Ivy, though typing `Ivy, Ferns` stars Ivy.

**3. Save drops a thing that she has just entered, if another tab has removed one of that name.**

- Input: open Garlands' form in one tab. In a second tab, remove Ivy from Garlands, and Save. In the first, correct Eucalyptus to `Ivy`, press Enter, and Save.
- Right: the box holds Olive branches and Ivy, which has Eucalyptus's star, as the form showed, and the count stays 13. Or else the page refuses and says why. Neither tab removed the starred thing, and README.md says that Save drops a thing "only if you took it away, whatever another tab has done meanwhile".
- Seen: the box holds only Olive branches. The starred thing is gone under both names, and the count is 9.
- Also, if the first tab instead removes Ivy and types it again, the form says "Added: Ivy", but Ivy isn't saved. README.md says that such a thing is a new one, and that "one that you added is there".

### For the owner to decide

1. **Should a comma end a thing?** The form says only "Press Enter after each one, or paste one on each line." But the three lines `Napkins, blue`, `Napkins, red` and `Runners, blue` become Napkins, blue, red and Runners. Correcting Fairy lights to `1,000 fairy lights` gives a starred `1`, and `000 fairy lights` with no star. She can see this before she saves.
2. **Should "Start empty" promise so much?** It says that Undo brings the unit back "until you leave the page". One change in another tab, such as "Add a row", disables Undo, and the old unit is then gone for good. README.md gives that limit, but the question doesn't.
3. **Should an open "Load back" sheet say that it has changed?** If another tab stars Arch bases, the sheet's places change with no notice. "I've loaded it this way" then records those, and not the ones that she may have printed.
4. **Should a form's typing outlast its box?** If another tab empties Drapes while its form is open, the form closes, and the things that were entered in it are lost with no message.
5. **What if two tabs correct the same thing?** Eucalyptus, corrected to Silver eucalyptus in one tab and then to Gum in the other, becomes two things. Only Silver eucalyptus has the star.
6. **Should a refusal to empty a box say "would be"?** Emptying Sandbags into Disco balls is refused with "“Disco balls” is heavy", though that box isn't, and Sandbags isn't named.
