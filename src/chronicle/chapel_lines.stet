// Adds each chapel line to its chapel, and refuses one that contradicts the history.
part of chronicle

// Chapels come after the changes, which so go on just as if there were none.
pub fn Chronicle.add_chapel(edit self, line: ChapelLine) {
  // A chapel line moves no village, and founds or ends no parish.
  claim @history.villages == old @history.villages and keeps_lives(old @history, @history)

  // It adds to its own chapel and to no other, and never makes one stand somewhere else.
  claim if succeeds {
    @parish_id(line.name) is some(own)
      and chapel_meaning.has_gained(old @history, @history, own, line)
      and every id: ParishId {
        id == own or lines_of(@history, id) == lines_of(old @history, id)
      }
  }

  claim every id: ParishId {
    home_of(old @history, id) is not some(home) or home_of(@history, id) == home
  }

  home = @village_id(line.villages[0])
  id = @enlist(line.name)

  // The first line says where the chapel stands, even if it has some other mistake.
  if @history.parishes[id].chapel is none { @history.parishes[id].chapel = Chapel { home } }

  named = line.villages.map(name => @village_id(name))
  @check_listed_once(line.villages)
  @check_chapel(id, home, line.sections)
  edit chapel = @history.parishes[id].chapel else panic("it has just been made one")
  chapel.duties.push(Duty { villages: named, sections: line.sections, note: line.note })
}

fn Chronicle.check_chapel(self, id: ParishId, home: VillageId, sections: [Section]) {
  name = @history.parish_name(id)
  if @history.parishes[id].chapel is some(chapel) and chapel.home != home {
    first = @history.villages[chapel.home].name.text
    fail Mistake {
      message: "{name} stands in {first}, as its first line says, so {first} has to come first here too",
    }
  }

  for life in @history.parishes[id].lives {
    for section in sections {
      clash = section.years.certainly_between(life.founded, life.ended) else continue
      fail Mistake {
        message: "{name} is a parish in {clash.label()}, so it can't be a chapel then",
      }
    }
  }
}
