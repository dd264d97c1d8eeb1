// A template's only way to its sources, which remembers all that the template reads.
import json
import ./expressions
import ./inputs { Inputs }
import ./names
import ./values { Value }

// Something that's read from outside, and may change. A template's value is its text.
pub type Origin = source(Text) | template(Text)

pub Origin is Shown {
  fn text(self) -> Text {
    match self {
      :source(name) => "source {name}"
      :template(path) => "template {path}"
    }
  }
}

pub type Reading = value(Value) | unreachable(reason: Text)

// The rendering can't go on without this origin, which is unreachable or hasn't been read yet.
pub data Lacking { origin: Origin }

// A value, and its name if it's part of a source. Finding one doesn't yet count as reading it, so
// a template that prints pool.port doesn't depend on the rest of pool.
pub type Found { value: Value, pub readonly name: Text? }

pub fn Found.computed(take value: Value) -> Found { Found { value, name: none } }

// It's named after the value that it's in, if that has a name. See names.stet.
spec fn Found.is_inside(self, outer: Found, step: names.Step) -> Bool {
  if outer.name is some(start) {
    @name is some(name) and name == start + names.spelled([step])
  } else {
    @name is none
  }
}

pub fn Found.member(self, key: Str) -> Found {
  claim result.is_inside(self, :member(key)) and identical(result.value, @value.member(key))

  step = if expressions.is_word(key) { ".{key}" } else { "[{json.quote(key)}]" }
  Found { value: @value.member(key), name: @name.map(name => name + step) }
}

pub fn Found.item(self, index: Int) -> Found {
  claim result.is_inside(self, :item(index)) and identical(result.value, @value.item(index))

  Found { value: @value.item(index), name: @name.map(name => "{name}[{index}]") }
}

// What a template learns by reading a value. What's inside a list or an object has to be found and
// read in its turn.
pub type Seen = single(Value) | list(size: Size) | object(size: Size)

// Each name has all the keys above its value, so a small source can have very many bytes of them.
pub const max_name_mib = 256

// The names of the values that were read would come to more than that.
pub data TooMuchRead {}

// What a name counts for. A template isn't one of the values that it reads.
fn counted_size(name: Str) -> Size {
  if name.starts_with("template ") { 0 } else { name.size }
}

pub type Reader {
  pub readonly readings: Map<Origin, Reading>,
  pub readonly origins: Set<Origin> = Set(),
  pub readonly inputs: Inputs = Inputs {},
  name_bytes: Size = 0,
}
  claim @name_bytes == @inputs.outlines.keys().sum(name => counted_size(name))
  // However the values were read, their names come to 256 MiB at most.
  claim @name_bytes <= 256 * 1024 * 1024
  // A method that's added later has to note what it gives out too.
  claim every pub method except [open] { Reader.remember called }

// Every value that's been read since the reader was `earlier` is in its inputs, and every origin
// that's been opened is in its origins. Nothing that it had then has been lost or changed.
pub spec fn Reader.has_noted_all(self, earlier: Reader) -> Bool {
  (every Reader.remember(_, found) returned _ {
    if found.name is some(name) { @inputs.outlines.has(name) }
  })
    and (every Reader.open(_, origin) returned _ { @origins.has(origin) })
    and (every name, outline in earlier.inputs.outlines { @inputs.outlines.get(name) == outline })
    and (every origin in earlier.origins { @origins.has(origin) })
    and (every origin in @origins {
      earlier.origins.has(origin) or @readings.get(origin) is some(:value(_))
    })
    and identical(@readings, earlier.readings)
}

pub fn Reader.new(take readings: Map<Origin, Reading>) -> Reader { Reader { readings } }

pub fn Reader.open(edit self, origin: Origin) -> Found {
  // An origin that couldn't be read has no value at all, so it can't pass for an empty one.
  claim succeeds == (@readings.get(origin) is some(:value(_)))
  claim if succeeds {
    identical(@readings[origin], :value(result.value))
      and result.name is some(name)
      and if origin is :source(source) { name == source }
  }

  // It's watched whether or not it could be read.
  claim @origins.has(origin)

  @origins.add(origin)
  some(:value(value)) = @readings.get(origin) else fail Lacking { origin }
  Found { value, name: if origin is :source(name) { name } else { "{origin}" } }
}

pub fn Reader.read(edit self, found: Found) -> Seen {
  claim if succeeds { result is not :single(:list(_) | :object(_)) }

  @remember(found)
  match found.value {
    :list(items) => :list(items.size)
    :object(members) => :object(members.size)
    :missing | :null | :bool(_) | :number(_) | :text(_) => :single(found.value)
  }
}

// Returns an object's keys, in order. Any other value has none.
pub fn Reader.keys(edit self, found: Found) -> List<Text> {
  @remember(found)
  if found.value is :object(members) { members.keys() } else { [] }
}

pub fn Reader.is_true(edit self, found: Found) -> Bool {
  @remember(found)
  found.value.is_true()
}

pub fn Reader.kind(edit self, found: Found) -> Text {
  @remember(found)
  found.value.kind()
}

fn Reader.remember(edit self, found: Found) {
  // The value's outline is noted, unless it already was, and nothing else is.
  claim every name: Text {
    @inputs.outlines.get(name)
      == if succeeds and found.name == name and not (old @inputs).outlines.has(name) {
        found.value.outline()
      } else {
        (old @inputs).outlines.get(name)
      }
  }

  // It's only refused if its name is a new one, and there's no room for that.
  claim fails
    == (found.name is some(name)
      and not (old @inputs).outlines.has(name)
      and old @name_bytes + counted_size(name) > 256 * 1024 * 1024)

  if found.name is some(name) and not @inputs.outlines.has(name) {
    total = @name_bytes + counted_size(name)
    if total > (max_name_mib << 20) { fail TooMuchRead {} }
    @name_bytes = total
    @inputs.outlines[name] = found.value.outline()
  }
}

// Nothing calls this. It proves that the outline that's noted has all that the reader gives out, so
// a new way of reading belongs here too.
pub fn can_tell_apart(edit reader: Reader, first: Found, second: Found) -> Bool {
  claim if succeeds { result == (first.value.outline() != second.value.outline()) }

  proof values.outline_tells_all(first.value, second.value)
  reader.read(first) != reader.read(second)
    or reader.keys(first) != reader.keys(second)
    or reader.is_true(first) != reader.is_true(second)
    or reader.kind(first) != reader.kind(second)
}
