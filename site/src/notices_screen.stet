// A booked day's notices, which print one to a sheet.
import icons { Icon }
import locale
import page { Window }
import time
import ../../src/notices
import ./frame { Shell }
import ./notice_views { Appointment }

view NoticesScreen(day: time.Date) at "/notices/{day}" in Shell {
  live batch = await Server.notices.for_day(day)
  live title = "Notices for {locale.date(day, :full)}"

  <title>{@title}</title>
  if @batch.notices.is_empty() {
    <div class="empty">
      <Icon name={icons.printer}/>
      <h1>"There's nothing to print"</h1>
      <p>"{locale.date(day, :full)} has passed, or no apartment is still booked for it."</p>
      <a href="/building">"Back to the building"</a>
    </div>
  } else {
    <header>
      <hgroup>
        <h1>{@title}</h1>
        <p>
          "{@batch.notices.size.with_noun("sheet", "sheets")}. Print on one side of the paper, so that nobody gets a neighbor's notice."
        </p>
      </hgroup>
      <button class="primary" on.click={Window.print()}><Icon name={icons.printer}/>"Print"</button>
    </header>
    <div class="notices">
      for notice in @batch.notices {
        <article class="notice" aria-label="Notice for {notice.name}">
          <hgroup><h2>"Apartment {notice.name}"</h2><p>{@batch.building}</p></hgroup>
          <Appointment day={day} lines={notice.lines}/>
        </article>
      }
    </div>
  }
}
