// The links that deal a field.
import browser
import router
import ./rules/deal { Field, FieldNumber, Kind }

table parameter(kind: Kind) -> Str {
  :classic => "field"
  :wild    => "wild"
}

pub fn link_to(field: Field) -> Text {
  "{window.location.origin}{window.location.pathname}?{parameter(field.kind)}={field.number}"
}

// The field in the page's own address.
pub fn linked_field() -> Field? {
  deal.named_field(linked_number(:classic), linked_number(:wild))
}

fn linked_number(kind: Kind) -> FieldNumber? {
  FieldNumber.of(try router.query(parameter(kind))?.to_int())
}
