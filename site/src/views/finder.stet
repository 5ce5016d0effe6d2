// The search field, which stars a thing without anyone having to remember its box.
import icons { Icon }
import widgets/combobox { Combobox }
import ../rules/search { Hit }
import ../state/changes
import ../state/chosen
import ../state/current

const most_hits = 50

pub view Finder() {
  var query = ""

  live hits = search.find(current.unit, chosen.job_id, @query)

  fn pick(hit: Hit) {
    changes.apply(:update_box(hit.toggled(chosen.job_id)))
    @query = ""
  }

  <div class="finder">
    <Icon name={icons.search}/>
    <Combobox
      aria-label="Find a thing to star"
      placeholder="Find a thing to star"
      mode={:auto_highlight}
      no_options="Nothing in the unit has that name."
      text={@query}
      options={@hits.first_items(most_hits)}
      on.input={@query = value}
      on.pick={pick(value)}
    >
      view row(hit) {
        <span class="hit" class.starred={hit.is_starred}>
          <Icon name={icons.star}/>
          <span>
            <b>
              if hit.is_starred { "Unstar {hit.name}" } else { {hit.name} }
            </b>
            <small>{hit.place}</small>
          </span>
        </span>
      }
    </Combobox>
  </div>
}
