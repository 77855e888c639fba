// All the figures as they once were. There's no telling which one a typed-out measurement stands
// for, so its paragraph relies on every one.
import json { Json }
import ./figures { Figures, Value }

pub data Snapshot is Json { values: Map<Text, Value> }

pub fn Snapshot.new(now: Figures) -> Snapshot {
  claim not result.is_stale(now)

  var values = Map<Text, Value>()
  for name, figure in now { values[name] = figure.value }
  Snapshot { values }
}

// A figure has changed, come or gone.
pub fn Snapshot.is_stale(self, now: Figures) -> Bool {
  claim result == any name: Text { @values.get(name) != now.get(name)?.value }

  now.any((name, figure) => @values.get(name) != figure.value)
    or @values.any((name, _) => not now.has(name))
}
