// A small catalog that several files of tests share.
import ./attribute { Amount, Attribute, Item }
import ./catalog { Catalog }

pub fn laptop(id: Str, price: Amount, weight: Amount, speed: Amount, brand: Str) -> Item {
  Item { id, values: [:number(price), :number(weight), :number(speed), :label(brand)] }
}

pub fn catalog() -> Catalog {
  attributes: List<Attribute> = [
    Attribute.number("price", "cheaper", "pricier", better: :lower),
    Attribute.number("weight", "lighter", "heavier", better: :lower, min_change: 0.1),
    Attribute.number("speed", "slower", "faster", better: :higher),
    Attribute.choice("brand"),
  ]

  Catalog.new(attributes, [
    laptop("Pro", 1500, 1.8, 90, "Acme"),
    laptop("Plus", 1300, 1.75, 80, "Acme"),
    laptop("Air", 1400, 1.2, 60, "Acme"),
    laptop("Work", 900, 2.2, 70, "Bolt"),
    laptop("Go", 700, 1.7, 40, "Bolt"),
    laptop("Feather", 1900, 0.9, 50, "Crest"),
    Item { id: "Mystery", values: [:unknown, :number(2.5), :number(30), :unknown] },
  ])
}
