// A caller's mistake has to stop the call, and never give a wrong list.
import runlist { RunList }
import sim
import tasks

type Mistake =
  | slice_past_end
  | backward_range
  | insert_past_end
  | set_at_end
  | remove_before_start
  | fill_past_end
  | absorb_at_end
  | zip_with_shorter
  | zip_with_longer
  | grow_too_long

fn make(mistake: Mistake) {
  var list = RunList.of([1, 1, 2])
  match mistake {
    :slice_past_end => _ = list.slice(0, list.size() + 1)
    :backward_range => list.remove_range(list.size(), 1)
    :insert_past_end => list.insert(list.size() + 1, 9)
    :set_at_end => list.set(list.size(), 9)
    :remove_before_start => list.remove(2 - list.size())
    :fill_past_end => list.fill(0, list.size() + 1, 9)
    :absorb_at_end => list.absorb_run_at(list.size())
    :zip_with_shorter => _ = list.zip(list.slice(0, 2), (a, b) => a + b)
    :zip_with_longer => _ = list.slice(0, 2).zip(list, (a, b) => a + b)
    :grow_too_long => list.push(2, Int.max_value() - 2)
  }
}

test "each mistake panics" {
  sim.allow_panics(1)
  mistake = each(Mistake.all)
  expect tasks.isolated(() => make(mistake)) fails tasks.StopReport { .. }
}
