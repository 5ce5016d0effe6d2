// A box in the outline, which opens to show the things in it.
import icons { Icon }
import ../preview
import ../rules/boxes { Box }
import ../state/changes
import ../state/chosen
import ../state/current
import ../state/open_box
import ../state/questions
import ./box_form
import ./empty_menu { EmptyMenu }
import ./marks { Marks }
import ./move_buttons { BoxButtons }

pub view BoxCard(box: Box) {
  live status = preview.status_of(box)
  live is_open = open_box.id == box.id

  <div
    class="box"
    class.refused={preview.is_in_crush(box)}
    id="box-{box.id}"
    data-status={@status.name}
  >
    <button
      class="plain lid"
      id="lid-{box.id}"
      aria-label={box.name}
      aria-describedby="notes-{box.id}"
      aria-expanded={@is_open}
      on.click={open_box.toggle(box.id)}
    >
      <span class="emoji">{box.kind.emoji}</span>
      <span class="name">{box.name}<Icon name={icons.chevron_down}/></span>
      <span class="notes" id="notes-{box.id}">
        <span>{@status.label}</span>
        <Marks box={box}/>
      </span>
    </button>
    <button
      class="plain star"
      aria-label="Star {box.name}"
      aria-pressed={box.is_wanted(chosen.job_id)}
      on.click={changes.apply(:update_box(box.with_star_toggled(chosen.job_id)))}
    >
      <Icon name={icons.star}/>
    </button>
    <Things box={box} is_open={@is_open}/>
    if @is_open and current.unit.find(box.id) is some(spot) {
      <div class="tools">
        <BoxButtons spot={spot}/>
        <EmptyMenu box={box}/>
        <div class="end">
          <button
            class="small icon"
            aria-label="Edit box"
            data-tip="Edit"
            on.click={box_form.open(:box(box.id))}
          >
            <Icon name={icons.pencil}/>
          </button>
          <button
            class="small icon"
            aria-label="Remove box"
            data-tip="Remove"
            on.click={questions.remove_box(box)}
          >
            <Icon name={icons.trash_2}/>
          </button>
        </div>
      </div>
    }
  </div>
}

// A closed box still shows its starred things, since they're why it's wanted.
view Things(box: Box, is_open: Bool) {
  if not is_open and not box.things.any(thing => thing.is_starred(chosen.job_id)) { return }
  <ul class="things" aria-label="In {box.name}">
    for index, thing in box.things key index {
      if not is_open and not thing.is_starred(chosen.job_id) { continue }
      <li>
        <button
          class="plain thing"
          aria-label="Star {thing.name}"
          aria-pressed={thing.is_starred(chosen.job_id)}
          on.click={changes.apply(:update_box(box.with_thing_toggled(index, chosen.job_id)))}
        >
          <Icon name={icons.star}/>{thing.name}
        </button>
      </li>
    }
    if box.things.is_empty() { <li class="thing">"Nothing is listed in this box."</li> }
  </ul>
}
