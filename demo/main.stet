// An administrator hands Ann's mail address to a new hire, and leaves the other changes for later.

import basket { Basket, Change, Record }

fn person(key: Str, role: Str, mail: Str) -> Record {
  Record { key, fields: Map.of_pairs([("role", role), ("mail", mail)]) }
}

fn print_changes(title: Str, changes: [Change]) {
  Console.print(title)
  for change in changes {
    box = match change.mark {
      :unticked => "[ ]"
      :ticked => "[x]"
      :needed => "[+]"
    }

    Console.print("  {box} {change.id}. {change}")
  }
}

fn print_records(title: Str, records: [Record]) {
  Console.print(title)
  for record in records {
    fields = record.fields.map((field, value) => "{field}={value}")
    Console.print("  {record.key.pad_end(5)}{fields.join(" ")}")
  }
}

fn main() {
  staff = [person("ann", "admin", "ops@example.com"), person("bo", "viewer", "bo@example.com")]
  var basket = Basket.new(staff, unique_fields: ["mail"])
  basket.add(:set_field("bo", "role", "editor"))
  rename = basket.add(:rename("bo", "bob"))
  move_mail = basket.add(:set_field("ann", "mail", "ann@example.com"))
  hire = basket.add(:create("cy", person("cy", "admin", "ops@example.com").fields))
  departure = basket.add(:delete("ann"))
  basket.add(:create("ann", person("ann", "viewer", "ann.lee@example.com").fields))

  basket.tick([rename, hire])
  print_changes("Ticking {rename} and {hire} selects {move_mail} too:", basket.pending())
  for need in basket.prerequisites(hire) {
    Console.print("  {hire} needs {need.change.id}, because {need.reason}")
  }

  preview = basket.preview()
  print_records("\nThe preview:", preview.records.list())

  // This is where a real console would ask. preview.applied says what to write to its database.
  basket.apply(preview)
  print_changes("\nAfter applying, the rest are restated:", basket.pending())

  losses = basket.losses([departure])
  print_changes("\nDiscarding {departure} would also lose:", losses.also_lost)
  basket.discard(losses)
  print_changes("\nStill pending:", basket.pending())
}
