// A project's materials. Rooms hold only codes, so a material has one code wherever it's used.
import json { Json }
import unicode
import ./material { Code, Kind, Material }

pub data Entry { key code: Code, material: Material }
pub data AlreadyListed { code: Code }

// `issued` has the last number that each kind was given.
pub type Library { pub readonly entries: List<Entry>, issued: Map<Kind, Int> }
  claim every entry in @entries { entry.code.kind == entry.material.kind() }
  claim every entry in @entries { entry.code.number <= (@issued.get(entry.code.kind) else 0) }
  // No code stands for two materials, and no material has two codes.
  claim every later in 0..@entries.size {
    every earlier in 0..later {
      @entries[earlier].code != @entries[later].code
        and not @entries[earlier].material.is_same_as(@entries[later].material)
    }
  }

pub fn Library.new() -> Library { Library { entries: [], issued: Map() } }

fn Library.last_number(self, kind: Kind) -> Int { @issued.get(kind) else 0 }

// A code that has been issued is never given to another material, even if its own has been removed.
pub fn Library.has_issued(self, code: Code) -> Bool { code.number <= @last_number(code.kind) }

pub fn Library.get(self, code: Code) -> read Material? {
  claim (result is none) == every entry in @entries { entry.code != code }
  claim every entry in @entries {
    if entry.code == code { result == entry.material }
  }

  (try @entries.first_where(entry => entry.code == code)).material
}

// The code that this material already has, if it's been added.
pub fn Library.code_of(self, wanted: Material) -> Code? {
  claim (result is none) == every entry in @entries { not entry.material.is_same_as(wanted) }
  claim if result is some(code) {
    any entry in @entries { entry.code == code and entry.material.is_same_as(wanted) }
  }

  @entries.first_where(entry => entry.material.is_same_as(wanted))?.code
}

// Adding a material twice gives the code that it got the first time.
pub fn Library.add(edit self, material: Material) -> Code {
  claim if old @code_of(material) is some(code) {
    result == code and identical(self, old self)
  } else {
    result.number > old @last_number(material.kind())
      and @entries == old @entries + [Entry { code: result, material }]
  }

  claim every kind: Kind { @last_number(kind) >= old @last_number(kind) }

  if @code_of(material) is some(code) { return code }
  code = Code { kind: material.kind(), number: @last_number(material.kind()) + 1 }
  @issued[code.kind] = code.number
  @entries.push(Entry { code, material })
  code
}

// Changes a material and keeps its code, unless that would make it the same as another.
pub fn Library.revise(edit self, code: Code, material: Material) {
  require code.kind == material.kind()
  claim fails == any it in old @entries { it.code != code and it.material.is_same_as(material) }
  claim identical(@issued, old @issued) and @entries.size == old @entries.size
  claim every at, entry in old @entries {
    @entries[at] == if succeeds and entry.code == code { Entry { code, material } } else { entry }
  }

  if @entries.first_where(it => it.code != code and it.material.is_same_as(material))
      is some(twin) {
    fail AlreadyListed { code: twin.code }
  }

  if @entries.find_where(it => it.code == code) is some(at) { @entries[at].material = material }
}

// The code isn't given out again, since it may be on a board that has already been printed.
pub fn Library.remove(edit self, code: Code) {
  claim identical(@issued, old @issued)
  claim @entries == (old @entries).filter(entry => entry.code != code)

  @entries.retain(entry => entry.code != code)
}

// Counts the other's codes as issued here too, so that no new material gets one of them.
pub fn Library.reserve_codes_of(edit self, other: Library) {
  claim @entries == old @entries
  claim every code: Code {
    @has_issued(code) == ((old self).has_issued(code) or other.has_issued(code))
  }

  for kind in Kind.all {
    if other.last_number(kind) > @last_number(kind) { @issued[kind] = other.last_number(kind) }
  }
}

pub fn Library.in_order(self) -> List<Entry> {
  claim is_permutation(result, @entries)

  @entries.sorted_by(entry => entry.code.order())
}

// Loading takes the entries one at a time, so it refuses a file that breaks the rules.
pub Library is Json

pub Library is StandIn {
  fn stand_in(self) -> (List<Entry>, Map<Kind, Int>) { (@entries, @issued) }

  fn from_stand_in(take saved: (List<Entry>, Map<Kind, Int>)) -> Library? {
    claim if keeps_the_rules((old saved).0, (old saved).1) {
      result is some(library) and library.entries == (old saved).0
    }

    // Loading never changes a code, or frees one.
    claim if result is some(library) {
      identical(library.issued, (old saved).1)
        and library.entries.map(it => it.code) == (old saved).0.map(it => it.code)
    }

    if has_repeated_name(saved.0) { return none }

    // Names go in a set, since reading each one again for every other material would be slow.
    var library = Library { entries: [], issued: saved.1 }, names = Set<(Kind, Text)>()
    for at, it in saved.0 {
      invariant every entry in library.entries { names.has(identity_of(entry.material)) }
      invariant every name in names {
        any entry in library.entries { identity_of(entry.material) == name }
      }

      invariant if keeps_the_rules((old saved).0, (old saved).1) {
        library.entries == (old saved).0[..at]
      }

      if not library.has_place_for(it) { return none }
      material = told_apart(it, names)
      names.add(identity_of(material))
      library.entries.push(Entry { code: it.code, material })
    }

    library
  }
}

// Whatever the page can save, it can load.
pub proof fn loads_as_saved(library: Library) {
  claim if Library.from_stand_in(library.stand_in()) returns loaded { loaded == library }
}

spec fn keeps_the_rules(entries: [Entry], issued: Map<Kind, Int>) -> Bool {
  every later, it in entries {
    it.code.kind == it.material.kind()
      and it.code.number <= (issued.get(it.code.kind) else 0)
      and every earlier in entries[..later] {
        earlier.code != it.code and not earlier.material.is_same_as(it.material)
      }
  }
}

fn identity_of(material: Material) -> (Kind, Text) { (material.kind(), material.name_as_read()) }

// No version of the page has saved two names that read alike and differ only in case or in
// surrounding spaces.
fn has_repeated_name(entries: [Entry]) -> Bool {
  names = entries.map(it => (identity_of(it.material), unicode.name_key(it.material.name)))
  Set.of(names).size < entries.size
}

// Earlier versions did save names that read alike in other ways, such as by their inner spaces.
// Refusing those would lose the project, so the later of the two has its code added to its name.
fn told_apart(entry: Entry, taken: Set<(Kind, Text)>) -> Material {
  claim not taken.has(identity_of(result)) and result.look == entry.material.look
  claim if not taken.has(identity_of(entry.material)) { result == entry.material }

  var material = entry.material
  while taken.has(identity_of(material)) { material.name.add(" ({entry.code.text()})") }
  material
}

fn Library.has_place_for(self, entry: Entry) -> Bool {
  entry.code.kind == entry.material.kind()
    and @has_issued(entry.code)
    and @entries.all(it => it.code != entry.code)
}
