// What's known about a file's rows from where the file is.
import ./values { Value }

pub data Binding { key: Text, value: Value }

// A key that has no binding is unknown. Within one layout, a Place identifies a partition.
pub data Place { bindings: List<Binding> }

// Returns none if the key is unknown.
pub fn Place.value_of(self, key: Str) -> read Value? {
  claim (result is none) == @bindings.all(binding => binding.key != key)
  claim if result is some(value) {
    @bindings.any(each => each.key == key and each.value == value)
  }

  for binding in @bindings {
    if binding.key == key { return binding.value }
  }

  none
}

// Returns the partition that this place falls in, under a layout with these keys.
pub fn Place.partition(self, layout: [Text]) -> Place {
  // The layout's keys keep their values, and every other key becomes unknown.
  claim every key: Text {
    result.value_of(key) == if layout.has(key) { @value_of(key) } else { none }
  }

  var bindings = List<Binding>()
  for key in layout {
    invariant every each in bindings { layout.has(each.key) and @value_of(each.key) == each.value }

    if @value_of(key) is some(value) { bindings.push(Binding { key, value }) }
  }

  Place { bindings }
}
