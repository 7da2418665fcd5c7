// Plays test/held_keys.stet in a town three centuries old, with works in 60 years. That's too slow
// for the unoptimized build that scripts get, so run `stet build`, and then
// `PROGRAM=tmp/main stet run slow/held_keys.stet`.
import ../test/held_keys

fn main() { held_keys.play(30) }
