// `stet eval src/main.stet` runs its lines in this file's `play`, and can use these helpers.
import server/scenarios
import ./helpers { ask_for, grant_to, invited, signed_in, week_of_earlies }

pub fn play(scene: fn()) { helpers.play(scene) }
