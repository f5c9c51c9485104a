// When a chapel recorded, whom it served, and where it stood.
import ./history { History, ParishId }
import ./villages { Stay }
import ./volumes { Kind, Section }
import ./years { Span }

fn years_of(sections: [Section], kind: Kind) -> List<Span> {
  sections.filter(section => section.kind == kind).map(section => section.years)
}

// The times when the place recorded this kind as a chapel.
pub fn recording(history: History, chapel: ParishId, kind: Kind) -> List<Stay> {
  spans = history.duties(chapel).flat_map(duty => years_of(duty.sections, kind))
  spans.map(span => Stay.throughout(chapel, span))
}
