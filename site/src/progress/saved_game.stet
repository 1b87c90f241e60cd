// The saved game as a plain value, and how to read one that's damaged.
import json { Json }
import ../rules/breeds
import ../rules/study { Study }

// What couldn't be read: the studies with these ids, or the whole text.
pub data Loss { ids: List<Text> = [], is_total: Bool = false }
pub Loss is Json

// Another release may have saved an id that's no sheep of this one's.
pub fn Loss.names(self) -> List<Text> { @ids.filter_map(id => breeds.name_of(id)) }

// The keys are the breeds' ids. `loss` is saved until its notice is dismissed, since the next save
// replaces the text that showed it. `forgotten` has the revision at which each forgotten breed's
// fresh study begins.
internal data Saved {
  studies: Map<Text, Study> = Map(),
  loss: Loss = Loss {},
  forgotten: Map<Text, Size> = Map(),
}

pub Saved is Json

// A study that can't be read is left out, so that it costs no other breed its progress.
internal fn read(text: Str) -> Saved? {
  if json.try_decode<Saved>(text) is some(whole) { return whole }

  doc = json.parse(text) catch _ { return none }
  var rest = Saved {
    loss: doc.at("loss").decode<Loss>() catch _ { Loss {} },
    forgotten: doc.at("forgotten").decode<Map<Text, Size>>() catch _ { Map() },
  }

  for member in try doc.at("studies").as_object() {
    rest.studies[member.name] = member.value.decode<Study>() catch _ {
      rest.loss.ids.push_unique(member.name)
      continue
    }
  }

  rest
}

internal fn Saved.first_revision(self, id: Str) -> Size { @forgotten.get(id) else 0 }

// A breed that has nothing saved has a fresh study.
internal fn Saved.study_of(self, id: Str) -> Study {
  @studies.get(id) else Study(first_revision: @first_revision(id))
}

internal fn Saved.get_or_insert(edit self, id: Str) -> edit Study {
  @studies.get_or_insert(id, Study(first_revision: @first_revision(id)))
}

internal fn Saved.forget(edit self, id: Str) {
  claim not @studies.has(id) and @study_of(id).is_past((old self).study_of(id))
  claim every other: Text {
    other == id or @study_of(other) == (old self).study_of(other)
  }

  @forgotten[id] = @study_of(id).unused_revision()
  _ = @studies.swap_remove(id)
}
