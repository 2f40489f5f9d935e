// The links in the top bar, which lead only to screens that this person may open.
import icons { Icon }
import router
import ../../src/account { Me }
import ../../src/review
import ../../src/waiting

pub view Navigation(me: Me) {
  <nav>
    if me.has_had_duty or not me.may.has(:plan) {
      <Link section="duties"><Icon name={icons.calendar_days}/>"My duties"</Link>
    }
    if me.may.has(:plan) {
      <Link section="roster"><Icon name={icons.calendar_range}/>"Roster"</Link>
      <Link section="draft"><Icon name={icons.file_pen_line}/>"Draft"<DraftSize/></Link>
      <Link section="published"><Icon name={icons.history}/>"Published"</Link>
      <Link section="time-off">
        <Icon name={icons.hourglass}/>
        "Time off"
        if me.may.has(:decide_time_off) { <WaitingCount/> }
      </Link>
    } else {
      <a href="/time-off/{me.id}" aria-current={if is_in("time-off") { "page" }}>
        <Icon name={icons.hourglass}/>
        "My time off"
      </a>
    }
    if me.may.has(:manage_people) {
      <Link section="people"><Icon name={icons.users}/>"People"</Link>
    }
    <Link section="rules"><Icon name={icons.scale}/>"Rules"</Link>
  </nav>
}

fn is_in(section: Str) -> Bool { router.segments().first() == section }

view Link(section: Str, children: view()) {
  <a href="/{section}" aria-current={if is_in(section) { "page" }}>
    children()
  </a>
}

view DraftSize() {
  live size = Server.review.size()

  if @size is some(count) and count > 0 { <span class="badge">"{count}"</span> }
}

view WaitingCount() {
  live size = Server.waiting.count()

  if @size is some(count) and count > 0 { <span class="badge">"{count}"</span> }
}
