// One officer's time off, and each change that earned it.
import ../../src/account
import ../../src/compensation
import ../../src/leave
import ../../src/requests
import ./bulletin_card { BulletinCard }
import ./layout { Shell }
import ./leave_list { LeaveList }
import ./ledger_screen { Totals }
import ./page_links { PageLinks }
import ./request_list { RequestList }

view StatementScreen(id: Text, from: Int? = none) at "/time-off/{id}" in Shell {
  live me = await Server.account.me()
  live totals = await Server.compensation.account(id)
  live statement = await Server.compensation.statement(id, from)
  live recorded = await Server.leave.list(id)
  live asked = await Server.requests.list(id)
  live may_record = @me.may.has(:record_time_off) and id != @me.id
  live heading = if id == @me.id { "My time off" } else { @totals.name }

  <title>{@heading}</title>
  <header>
    <hgroup>
      <h1>{@heading}</h1>
      <p>"Each published change is priced by its notice. " <a href="/rules">"See the scale"</a></p>
    </hgroup>
  </header>
  <Totals earned={@totals.earned} taken={@totals.taken}/>
  <RequestList officer_id={id} requests={@asked} is_own={id == @me.id} may_settle={@may_record}/>
  if @may_record or not @recorded.is_empty() {
    <LeaveList officer_id={id} recorded={@recorded} may_record={@may_record}/>
  }
  <section>
    <h2>"Changes"</h2>
    if @statement.bulletins.is_empty() { <p class="empty">"No duties have been published yet."</p> }
    for bulletin in @statement.bulletins { <BulletinCard bulletin={bulletin}/> }
    <PageLinks
      address="/time-off/{id}"
      items="changes"
      is_newest={from is none}
      older={@statement.older}
    />
  </section>
}
