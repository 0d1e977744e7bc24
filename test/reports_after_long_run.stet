// Checks that the built server reports on all that it has kept, whatever it was sent before that.
import random
import ./helpers/client { with_server }
import ./helpers/history { draw_shape, History }

fn main() {
  for seed in 1..=2 {
    with_server("256M", [], () => {
      var rng = random.new(u64(seed)), past = History()
      for _ in 0..8 {
        past.refill(draw_shape(edit rng))
        past.check_reports()
      }
    })
  }
}
