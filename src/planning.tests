import tasks
import server/scenarios { TestClient, wait }
import ./board { Cell }
import ./helpers { cell_of, edit_policy, hours, invited, march, plan, play, signed_in }
import ./people

with scenarios

test "a drafted duty is priced by its notice, which shrinks while it waits" {
  play(() => {
    (pat, ann) = (invited("pat", :planner).0, invited("ann").1)
    for day in [2, 3, 5, 10, 16] { plan(pat, ann, day, hours(6, 14)) }
    expect [2, 3, 5, 10, 16].map(day => cell_of(pat, ann, day).minutes) == [480, 240, 120, 48, 0]
    wait(24h)
    expect [3, 5, 10, 16].map(day => cell_of(pat, ann, day).minutes) == [480, 240, 48, 48]
    expect cell_of(pat, ann, 2).obstacle == "That start time has passed."
  })
}

test "too little rest is flagged on both days, even across two weeks" {
  play(() => {
    (pat, ann, bo) = (invited("pat", :planner).0, invited("ann").1, invited("bo").1)
    plan(pat, ann, 7, hours(14, 22))
    plan(pat, ann, 8, hours(6, 14))
    plan(pat, bo, 8, hours(6, 14))
    expect cell_of(pat, ann, each(7, 8)).short_rests.map(rest => rest.minutes) == [480]
    expect cell_of(pat, bo, 8).short_rests.is_empty()
    plan(pat, ann, 7, none)
    expect cell_of(pat, ann, 8).short_rests.is_empty()
  })
}

test "a duty can't be put in the past, or given to anyone but a serving officer" {
  play(() => {
    ((pat, pat_id), ann) = (invited("pat", :planner), invited("ann").1)
    expect plan(pat, ann, 1, hours(9, 17)) fails e and e.message == "That start time has passed."
    plan(pat, ann, 1, hours(10, 18))

    signed_in("admin").send(Server.people.set_disabled(ann, true))
    for id in [ann, pat_id, "nobody"] {
      slot = Slot { officer_id: id, day: march(3), published: none, planned: none }
      expect pat.send(Server.planning.set(Seen.of(slot), hours(6, 14))) fails e
        and e.message == "Only a serving officer can be given a duty."
    }
  })
}

test "of two planners who edit a day at once, one is told to look again" {
  play(() => {
    planners = [invited("pat", :planner).0, invited("kim", :planner).0]
    ann = invited("ann").1
    seen = Seen.of(cell_of(planners[0], ann, 3).slot)
    replies =
      tasks.map([0, 1], i => planners[i].post_call(Server.planning.set(seen, hours(6 + i, 14))))
    winner = replies.find_where(reply => reply.status() < 300) else panic("neither was saved")
    expect replies[1 - winner].contains("Someone else has just changed or published that day.")
    expect cell_of(planners[0], ann, 3).slot.planned == hours(6 + winner, 14)
  })
}

test "two officers swap a day" {
  play(() => {
    (pat, ann, bo) = (invited("pat", :planner).0, invited("ann").1, invited("bo").1)
    plan(pat, ann, 3, hours(6, 14, "Custody"))
    (anns, bos) = (cell_of(pat, ann, 3).slot, cell_of(pat, bo, 3).slot)
    pat.send(Server.planning.swap(Seen.of(anns), Seen.of(bos)))
    expect cell_of(pat, ann, 3).slot.planned is none
    expect cell_of(pat, bo, 3).slot.planned == hours(6, 14, "Custody")
  })
}

test "repeating a week fills only the empty weeks, and passes over the past" {
  play(() => {
    (pat, ann, bo) = (invited("pat", :planner).0, invited("ann").1, invited("bo").1)
    for id in [copy ann, copy bo] {
      plan(pat, id, 1, hours(10, 18))
      plan(pat, id, 7, hours(22, 6, "Custody"))
    }

    plan(pat, bo, 17, hours(6, 14))
    wait(14 * 24h + 2h)
    expect pat.send(Server.planning.repeat_week(march(16), 2))
      == Copied { duties: 1, passed_over: 1 }
    expect cell_of(pat, ann, 21).slot.planned == hours(22, 6, "Custody")
    expect cell_of(pat, bo, 21).slot.planned is none
    expect pat.send(Server.planning.repeat_week(march(16), 2)) == Copied {}
  })
}

test "the board follows the unit's time zone, which is fixed once there's a duty" {
  play(() => {
    (admin, ann) = (signed_in("admin"), invited("ann").1)
    edit_policy(admin, terms => terms.zone = "Pacific/Honolulu")
    expect admin.send(Server.board.week(none)).today == march(0)

    // It's 23:00 on Sunday there, so Monday's early is seven hours away.
    plan(admin, ann, 1, hours(6, 14))
    expect cell_of(admin, ann, 1).minutes == 480
    expect edit_policy(admin, terms => terms.zone = "UTC") fails e
      and e.message.contains("can't be changed once there's a duty")
  })
}
