// The parts of a sheet to print, which "Lifting order" and "Load back" share.
import widgets/dialog
import ../preview
import ../rules/boxes { Box }
import ../state/chosen
import ../state/current
import ./marks { Marks }
import ./move_list { MoveList }

// A sheet is for the layout that's shown, so it begins with any moves that lead there. Its class is
// how app.css knows to leave the rest of the page off the paper.
pub view Sheet(title: Str, children: view(), on.close) {
  <dialog.Dialog aria-label={title} on.close={on.close()}>
    <div class="sheet">
      <header>
        <hgroup><h2>{title}</h2><p>"For {chosen.job.name}"</p></hgroup>
        <button on.click={Window.print()}>"Print"</button>
        <button class="primary" autofocus on.click={on.close()}>"Close"</button>
      </header>
      if not current.plan.moves.is_empty() {
        <section><h3>"Once these moves have been made"</h3><MoveList/></section>
      }
      children()
    </div>
  </dialog.Dialog>
}

pub view RowList(name: Str, children: view()) {
  <section>
    <h3>{name}</h3>
    <ol class="lifts" aria-label={name}>children()</ol>
  </section>
}

// A box's line, which begins with `children`.
pub view Lift(box: Box, children: view()) {
  <li>
    <div class="lift" data-status={preview.status_of(box).name}>
      <span class="what">children()</span>
      <Marks box={box}/>
      <span class="where">
        if box.is_wanted(chosen.job_id) { "Van" } else { "Corridor" }
      </span>
    </div>
  </li>
}
