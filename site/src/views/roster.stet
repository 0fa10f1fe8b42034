// The tables of people, homes, reunions and balances, and the buttons that add a person or a home.
import icons { Icon }
import widgets/tabs
import ../rules/spot { Spot }
import ../state/album
import ../state/editing
import ./balances_table { BalancesTable }
import ./homes_table { HomesTable }
import ./people_table { PeopleTable }
import ./reunions_table { ReunionsTable }

table Section | title: Str {
  people      | "People"
  homes       | "Homes"
  reunions    | "Reunions"
  balances    | "Balances"
}

pub view Roster() {
  var section = Section.people

  <div class="roster-bar">
    <tabs.Tabs
      id="roster"
      aria-label="Roster"
      items={Section.all}
      selected={@section}
      on.select={@section = value}
    >
      view label(tab) { {tab.title} }
    </tabs.Tabs>
    <div class="adders">
      <button
        class="small"
        aria-label="Add a person"
        disabled={album.family.homes.is_empty()}
        on.click={editing.open(:new_person)}
      >
        <Icon name={icons.plus}/>"Person"
      </button>
      <button class="small" aria-label="Add a home" on.click={editing.open(:new_home(open_land()))}>
        <Icon name={icons.plus}/>"Home"
      </button>
    </div>
  </div>
  <tabs.Panel id="roster">
    match @section {
      :people => <PeopleTable/>
      :homes => <HomesTable/>
      :reunions => <ReunionsTable/>
      :balances => <BalancesTable/>
    }
  </tabs.Panel>
}

// A new home is first offered the place that has the most room around it.
fn open_land() -> Spot {
  homes = album.family.homes.values()
  choices = List.filled_by(45, at => spot.at_km(100 + at % 9 * 100, 100 + at / 9 * 100))
  choices.max_by(choice => homes.map(home => spot.distance(home.spot, choice)).min() else 0)
    else panic("there are choices")
}
