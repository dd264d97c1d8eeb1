// A template's only way to its sources, which remembers all that the template reads.
import ./identities
import ./inputs { Inputs }
import ./names { FixedPath, Name }
import ./values { Value }

// Something that's read from outside, and may change. A template's value is its text.
pub type Origin = source(Text) | template(Text)

pub Origin is Shown {
  fn text(self) -> Text {
    match self {
      :source(name) => "source {name}"
      :template(path) => "template {path}"
    }
  }
}

pub type Reading = value(Value) | unreachable(reason: Text)

// The rendering can't go on without this origin, which is unreachable or hasn't been read yet.
pub data Lacking { origin: Origin }

// A value, and its name if it's part of a source. Finding one doesn't yet count as reading it, so
// a template that prints pool.port doesn't depend on the rest of pool.
pub type Found { content: Content, name: Name? = none }
  claim @name is none or @content is :plain(_)

// A list or an object that a filter made has no name, but what's inside it keeps the names that it
// had. Its shape only depends on what the filter read. `bytes` is what its parts hold.
type Content =
  | plain(Value)
  | made_list(Frozen<List<Found>>, bytes: Int)
  | made_object(Frozen<Map<Text, Found>>, bytes: Int)

pub fn Found.computed(take value: Value) -> Found { Found { content: :plain(value) } }

pub fn Found.list(take items: List<Found>) -> Found {
  bytes = items.sum(item => item.held_bytes())
  Found { content: :made_list(Frozen.of(items), bytes) }
}

// The keys have to be in order.
pub fn Found.object(take members: Map<Text, Found>) -> Found {
  bytes = members.map((key, member) => key.size + member.held_bytes()).sum()
  Found { content: :made_object(Frozen.of(members), bytes) }
}

pub fn Found.spelling(self) -> Text? { @name.map(name => name.text()) }

fn Found.outline(self) -> Text {
  :plain(value) = @content else panic("only a source's values are noted, and no filter made those")
  value.outline()
}

// What this counts for, toward a filter's limit. A source's own list or object is only shared.
pub fn Found.text_bytes(self) -> Int {
  match @content {
    :plain(value) => value.text_bytes()
    :made_list(_, bytes) | :made_object(_, bytes) => bytes
  }
}

// The same, for one that's kept with its name, since a long key can be in that too.
pub fn Found.held_bytes(self) -> Int { max(@text_bytes(), @name?.rest.size else 0) }

// It has this value, and is named after the one that it's in, if that has a name. See names.stet.
spec fn Found.is_inside(self, outer: Found, step: names.Step, value: Value) -> Bool {
  identical(@content, :plain(value))
    and if outer.name is some(start) {
      @name is some(name) and name.spelled() == start.spelled() + names.spelled([step])
    } else {
      @name is none
    }
}

pub fn Found.member(self, key: Str) -> Found {
  claim if @content is :plain(value) { result.is_inside(self, :member(key), value.member(key)) }

  match @content {
    :plain(value) => {
      name = @name.map(outer => outer.then(names.member_text(key)))
      Found { content: :plain(value.member(key)), name }
    }
    :made_object(members, _) => members.get(key) else Found.computed(:missing)
    :made_list(_, _) => Found.computed(:missing)
  }
}

pub fn Found.item(self, index: Int) -> Found {
  claim if @content is :plain(value) { result.is_inside(self, :item(index), value.item(index)) }

  match @content {
    :plain(value) => Found {
      content: :plain(value.item(index)),
      name: @name.map(name => name.then("[{index}]")),
    }
    :made_list(items, _) => items.get(index) else Found.computed(:missing)
    :made_object(_, _) => Found.computed(:missing)
  }
}

// What a template learns by reading a value. What's inside a list or an object has to be found and
// read in its turn.
pub type Seen = single(Value) | list(size: Size) | object(size: Size)

// Each name has all the keys above its value, so a small source can have very many bytes of them.
pub const max_name_mib = 256

// The names of the values that were read would come to more than that.
pub data TooMuchRead {}

// What a name counts for. A template isn't one of the values that it reads.
fn counted_size(name: Str) -> Size {
  if inputs.kind_of(name) is :template { 0 } else { name.size }
}

pub type Reader {
  pub readonly readings: Map<Origin, Reading>,
  pub readonly origins: Set<Origin> = Set(),
  pub readonly inputs: Inputs = Inputs {},
  name_bytes: Size = 0,
  // The names of the lists and objects that filters have taken apart. See `Name`.
  stems: Map<Frozen<Text>, Frozen<Text>> = Map(),
}
  claim @name_bytes == @inputs.outlines.keys().sum(name => counted_size(name))
  // However the values were read, their names come to 256 MiB at most.
  claim @name_bytes <= 256 * 1024 * 1024
  claim every text, stem in @stems { stem == text }
  // A method that's added later has to note what it gives out too.
  claim every pub method except [open] { Reader.remember called }

// Every value that's been read since the reader was `earlier` is in its inputs, and every origin
// that's been opened is in its origins. Nothing that it had then has been lost or changed.
pub spec fn Reader.has_noted_all(self, earlier: Reader) -> Bool {
  (every Reader.remember(_, found) returned _ {
    if found.spelling() is some(name) { @inputs.outlines.has(name) }
  })
    and (every Reader.open(_, origin) returned _ { @origins.has(origin) })
    and (every name, outline in earlier.inputs.outlines { @inputs.outlines.get(name) == outline })
    and (every origin in earlier.origins { @origins.has(origin) })
    and (every origin in @origins {
      earlier.origins.has(origin) or @readings.get(origin) is some(:value(_))
    })
    and identical(@readings, earlier.readings)
}

pub fn Reader.new(take readings: Map<Origin, Reading>) -> Reader { Reader { readings } }

pub fn Reader.open(edit self, origin: Origin) -> Found {
  // An origin that couldn't be read has no value at all, so it can't pass for an empty one.
  claim succeeds == (@readings.get(origin) is some(:value(_)))
  claim if succeeds {
    result.content is :plain(value)
      and identical(@readings[origin], :value(value))
      and result.name is some(name)
      and if origin is :source(source) { name.text() == source }
  }

  // It's watched whether or not it could be read.
  claim @origins.has(origin)

  @origins.add(origin)
  some(:value(value)) = @readings.get(origin) else fail Lacking { origin }
  rest = match origin {
    :source(source) => source
    :template(path) => inputs.template_name(path)
  }

  Found { content: :plain(value), name: Name { rest } }
}

pub fn Reader.read(edit self, found: Found) -> Seen {
  claim if succeeds { result is not :single(:list(_) | :object(_)) }

  @remember(found)
  match found.content {
    :plain(:list(items)) => :list(items.size)
    :plain(:object(members)) => :object(members.size)
    :plain(value) => :single(value)
    :made_list(items, _) => :list(items.size)
    :made_object(members, _) => :object(members.size)
  }
}

// Returns an object's keys, in order. Any other value has none.
pub fn Reader.keys(edit self, found: Found) -> List<Text> {
  @remember(found)
  match found.content {
    :plain(:object(members)) => members.keys()
    :made_object(members, _) => members.keys()
    :plain(_) | :made_list(_, _) => []
  }
}

// Returns the same list or object, with a name that the values inside it will share.
pub fn Reader.share_name(edit self, found: Found) -> Found {
  claim if succeeds {
    identical(result.content, found.content) and result.spelling() == found.spelling()
  }

  @remember(found)
  text = found.spelling() else return found
  fresh = Frozen.of(text)
  stem = @stems.get_or_insert(fresh, fresh)
  Found { content: found.content, name: Name { stem, rest: "" } }
}

// Sorts a source's own list by what's at these paths in its items, and names them by that. Returns
// none for any other value. The identities are noted together, in order, and no position is.
pub fn Reader.identify(edit self, found: Found, paths: [FixedPath]) -> Found? {
  list = try @share_name(found).name
  :plain(:list(items)) = found.content else return none
  identified = identities.identify(list.text(), items, paths)
  @remember(Found {
    content: :plain(:text(identified.map(each => each.step).join(""))),
    name: Name { rest: inputs.roster_name(list.text(), paths.map(path => names.path_text(path))) },
  })

  Found.list(identified.map(each => Found {
    content: :plain(each.item),
    name: list.then(each.step),
  }))
}

pub fn Reader.is_true(edit self, found: Found) -> Bool {
  @remember(found)
  match found.content {
    :plain(value) => value.is_true()
    :made_list(items, _) => not items.is_empty()
    :made_object(members, _) => not members.is_empty()
  }
}

pub fn Reader.kind(edit self, found: Found) -> Text {
  @remember(found)
  match found.content {
    :plain(value) => value.kind()
    :made_list(_, _) => "a list"
    :made_object(_, _) => "an object"
  }
}

fn Reader.remember(edit self, found: Found) {
  // The value's outline is noted, unless it already was, and nothing else is.
  claim every name: Text {
    @inputs.outlines.get(name)
      == if succeeds and found.spelling() == name and not (old @inputs).outlines.has(name) {
        found.outline()
      } else {
        (old @inputs).outlines.get(name)
      }
  }

  // It's only refused if its name is a new one, and there's no room for that.
  claim fails
    == (found.spelling() is some(name)
      and not (old @inputs).outlines.has(name)
      and old @name_bytes + counted_size(name) > 256 * 1024 * 1024)

  if found.spelling() is some(name) and not @inputs.outlines.has(name) {
    total = @name_bytes + counted_size(name)
    if total > (max_name_mib << 20) { fail TooMuchRead {} }
    @name_bytes = total
    @inputs.outlines[name] = found.outline()
  }
}

// Nothing calls this. It proves that the outline that's noted has all that the reader gives out, so
// a new way of reading belongs here too.
pub fn can_tell_apart(edit reader: Reader, first: Found, second: Found) -> Bool {
  claim if succeeds and first.content is :plain(a) and second.content is :plain(b) {
    result == (a.outline() != b.outline())
  }

  if first.content is :plain(a) and second.content is :plain(b) {
    proof values.outline_tells_all(a, b)
  }

  reader.read(first) != reader.read(second)
    or reader.keys(first) != reader.keys(second)
    or reader.is_true(first) != reader.is_true(second)
    or reader.kind(first) != reader.kind(second)
}
