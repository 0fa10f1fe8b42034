import widgets/dialog
import widgets/toasts
import widgets/tooltips
import ./state/commands
import ./state/editing
import ./state/viewing
import ./views/empty_card { EmptyCard }
import ./views/help { Help }
import ./views/home_form { HomeForm }
import ./views/host_card { HostCard }
import ./views/lift_report { LiftReport }
import ./views/map_view { MapView }
import ./views/person_form { PersonForm }
import ./views/pot_cards { PotCards }
import ./views/reunion_form { ReunionForm }
import ./views/roster { Roster }
import ./views/timeline { Timeline }
import ./views/toolbar { Toolbar }
import ./views/unreadable_notice { UnreadableNotice }

view Page() {
  <div class="app light" on.keydown={commands.press(event)}>
    <header>
      <hgroup>
        <h1>"The Family’s Moving Middle"</h1>
        <p>"Where would it be fairest to meet? Follow the rainbow’s end through the years."</p>
      </hgroup>
      <Toolbar/>
    </header>
    <UnreadableNotice/>
    <main>
      <div class="stage">
        <div class="sea"><MapView/><LiftReport/></div>
        <Timeline/>
      </div>
      <aside>
        if viewing.gathering is some(gathering) {
          <HostCard gathering={gathering}/>
          <PotCards gathering={gathering}/>
        } else {
          <EmptyCard/>
        }
        <Roster/>
      </aside>
    </main>
    <OpenDialog/>
    <dialog.ConfirmDialog/>
    <toasts.ToastList/>
    <tooltips.Tooltips/>
  </div>
}

view OpenDialog() {
  form = editing.form else return

  match form {
    :new_home(place) => <HomeForm place={place}/>
    :home(id) => <HomeForm id={id}/>
    :new_person => <PersonForm/>
    :person(id) => <PersonForm id={id}/>
    :new_reunion => <ReunionForm/>
    :reunion(year) => <ReunionForm saved_year={year}/>
    :help => <Help/>
  }
}
