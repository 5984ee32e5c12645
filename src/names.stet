// Checks each step's reference and object against those that the script has used so far.
must only panic explicitly

import ./looks { look_of }
import ./message { Record }
import ./script { Problem, Step }

pub type Names {
  records: Records = Records {},
  read_objects: Objects = Objects {},

  // This stays empty until there's a read, so that a script with none pays nothing for it.
  written_objects: Objects = Objects {},
}

pub spec fn Names.has_record(self, record: Record) -> Bool {
  @records.by_look.get(look_of(record.reference)) == record
}

pub fn Names.new() -> Names { Names {} }

// Fails with the step's problem, if it has one. Each name is first judged, and then added.
pub fn Names.admit(edit self, step: Step) {
  match step {
    :write(_, record) => {
      @admit_reference(record)
      if @has_reads() {
        admit_object(record.object, edit @written_objects, @read_objects)
      }
    }
    :read(_, object) => {
      if not @has_reads() { @written_objects = @records.objects() }
      admit_object(object, edit @read_objects, @written_objects)
    }
    :upset(_) | :wait(_) | :recover | :status | :disks => {}
  }
}

fn Names.has_reads(self) -> Bool { not @read_objects.by_look.is_empty() }

// Two references that look the same would read as one treatment that's listed twice.
fn Names.admit_reference(edit self, record: Record) {
  name = Name.of(record.reference)
  if @records.has_lookalike(name) { fail Problem.lookalike }
  if @records.has_other(name, record) { fail Problem.reference_taken }
  @records.add(name, record)
}

// A read would miss a write whose object only looks like the one that it asks for.
fn admit_object(object: Str, edit objects: Objects, others: Objects) {
  name = Name.of(object)
  if others.has_lookalike(name) { fail Problem.lookalike_object }
  objects.add(name)
}

type Name { typed: Str, look: Text }

fn Name.of(typed: Str) -> Name { Name { typed, look: look_of(typed) } }

// The records that have been written, by how their references look.
type Records { by_look: Map<Text, Record> = Map() }

fn Records.has_lookalike(self, name: Name) -> Bool {
  @by_look.get(name.look) is some(earlier) and earlier.reference != name.typed
}

fn Records.has_other(self, name: Name, record: Record) -> Bool {
  @by_look.get(name.look) is some(earlier) and earlier != record
}

fn Records.add(edit self, take name: Name, record: Record) {
  _ = @by_look.get_or_insert(name.look, record)
}

fn Records.objects(self) -> Objects {
  var objects = Objects {}
  for _, record in @by_look { objects.add(Name.of(record.object)) }
  objects
}

// The ways in which some objects' names have been typed, by how they look.
type Objects { by_look: Map<Text, Set<Text>> = Map() }

fn Objects.has_lookalike(self, name: Name) -> Bool {
  @by_look.get(name.look) is some(spellings) and spellings.any(typed => typed != name.typed)
}

fn Objects.add(edit self, take name: Name) {
  @by_look.get_or_insert(name.look, Set()).add(name.typed)
}
