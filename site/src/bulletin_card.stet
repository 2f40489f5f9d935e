// What one publication told an officer, and what it earned them.
import ../../share/words
import ../../src/bulletins { ShownBulletin }
import ../../src/outlook { ShownChange }
import ./shifts { BeforeAndAfter }

// A whole month may come at once, so a long bulletin is folded.
const shown_at_first = 4

pub view BulletinCard(bulletin: ShownBulletin) {
  var is_unfolded = false
  live count = bulletin.changes.size
  live shown = if @is_unfolded { @count } else { min(@count, shown_at_first) }

  <article class="card bulletin" class.unseen={not bulletin.is_seen}>
    <header>
      <div>
        <h3>
          if bulletin.reason.is_blank() { "Roster published" } else { "{bulletin.reason}" }
        </h3>
        <small class="muted">"Published {bulletin.published}"</small>
      </div>
      if bulletin.minutes > 0 {
        <span class="badge warning">"Earned {words.minutes(bulletin.minutes)}"</span>
      }
    </header>
    <ul>
      for change in bulletin.changes[..@shown] key change.day { <ChangeLine change={change}/> }
    </ul>
    if @shown < @count {
      <button class="link" on.click={@is_unfolded = true}>"Show all {@count} changes"</button>
    }
  </article>
}

view ChangeLine(change: ShownChange) {
  <li>
    <strong>{words.day(change.day)}</strong>
    <BeforeAndAfter change={change}/>
    <small class="muted">{shifts.notice_and_working(change)}</small>
    <span class="price" class.earned={change.minutes > 0}>{words.minutes(change.minutes)}</span>
  </li>
}
