// The first address sends each person to the screen that they use most.
import router
import ../../src/account
import ./layout { Shell }

view Home() at "/" in Shell {
  live me = await Server.account.me()

  task go_on {
    if @me.may.has(:plan) { router.replace("/roster") } else { router.replace("/duties") }
  }
}
