// A tenant's screen: their own apartment, and nothing about anyone else's.
import icons { Icon }
import router
import ../../src/account
import ../../src/timeline { Timeline }
import ./frame { Shell }
import ./notice_views { Appointment }
import ./timeline_views { ConditionCard, History, ReportButtons }

view HomeScreen() at "/" in Shell {
  live home = await Server.timeline.mine()
  live me = await Server.account.me()

  task send_staff_on {
    run while @me.role is not :tenant

    router.replace("/building")
  }

  if @me.role is not :tenant { return }
  if @home is some(shown) {
    <Home shown={shown} key={shown.apartment_id}/>
  } else {
    <div class="empty">
      <Icon name={icons.key_round}/>
      <h1>"You don't have an apartment here yet"</h1>
      <p>
        "Ask the building's manager to say which one is yours. It will then appear on this page."
      </p>
    </div>
  }
}

view Home(shown: Timeline) {
  <title>"Apartment {shown.name}"</title>
  <header>
    <hgroup><h1>"Apartment {shown.name}"</h1><p>{shown.building}</p></hgroup>
  </header>
  <div class="with-aside">
    <div class="stack">
      if shown.booked is some(day) { <Appointment day={day} lines={shown.lines}/> }
      if shown.is_check_due { <CheckRequest/> }
      <ConditionCard known={shown.condition}/>
      <ReportButtons
        shown={shown}
        sighting_label="I saw cockroaches"
        check_label="I checked and found none"
      />
      <History entries={shown.entries}/>
    </div>
    <aside class="stack">
      <div class="card stack advice">
        <h2>"How to check"</h2>
        <ul>
          <li>"Take a flashlight, an hour or so after dark."</li>
          <li>
            "Look under the sinks, behind the fridge and the stove, and where pipes enter the wall."
          </li>
          <li>"Look for specks like black pepper, and small brown egg cases."</li>
        </ul>
      </div>
      <div class="card stack advice">
        <h2>"Who sees your reports"</h2>
        <p>
          "Building staff do, and those who live with you. Your neighbors don't. Later tenants see the history, without your name or notes."
        </p>
      </div>
    </aside>
  </div>
}

view CheckRequest() {
  <div class="card stack advice check-request">
    <h2><Icon name={icons.flashlight}/>"Please check for cockroaches"</h2>
    <p>
      "It's been two weeks or more since your apartment was treated, and eggs may have hatched. Tell the staff what you find, even if it's none."
    </p>
  </div>
}
