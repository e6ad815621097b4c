// Shops for a laptop. Each argument is a request, such as "cheaper", or the number of an offer.
import critique { Amount, Attribute, Catalog, Item, Offer, Session, Value }
import csv

data Laptop {
  name: Text,
  price: Amount,
  weight: Amount,
  screen: Amount,
  speed: Amount,
  battery: Amount?,
  brand: Text,
}

Laptop is csv.Csv

const laptops_csv: Str = embed "laptops.csv"

data NoSuchOffer { number: Int }

NoSuchOffer is Shown {
  fn text(self) -> Text { "there's no offer {@number}" }
}

fn load_catalog() -> Catalog {
  attributes: List<Attribute> = [
    Attribute.number("price", "cheaper", "pricier", better: :lower, min_change: 25, weight: 2),
    Attribute.number("weight", "lighter", "heavier", better: :lower, min_change: 0.1),
    Attribute.number("screen", "smaller", "bigger", min_change: 0.5),
    Attribute.number("speed", "slower", "faster", better: :higher, min_change: 3),
    Attribute.number("battery", "shorter-lasting", "longer-lasting", better: :higher),
    Attribute.choice("brand", weight: 0.25),
  ]

  Catalog.new(attributes, csv.decode<Laptop>(laptops_csv, ',').map(laptop => item_of(laptop)))
}

fn item_of(laptop: Laptop) -> Item {
  values: List<Value> = [
    :number(laptop.price),
    :number(laptop.weight),
    :number(laptop.screen),
    :number(laptop.speed),
    if laptop.battery is some(hours) { :number(hours) } else { :unknown },
    :label(laptop.brand),
  ]

  Item { id: laptop.name, values }
}

fn print_item(catalog: Catalog, item: Item, offers: [Offer]) {
  facts = List.filled_by(item.values.size, i => "{catalog.attributes[i].name} {item.values[i]}")
  Console.print("{item.id}: {facts.join(", ")}")
  for i, offer in offers { Console.print("  {i + 1}. {offer}") }
}

fn shop(wishes: [Text]) {
  catalog = load_catalog()
  var session = Session.new(catalog, "Acme Pro 15"), offers = session.offers()
  print_item(catalog, session.item(), offers)

  for wish in wishes {
    step = if wish.to_int() is some(number) {
      if not 1 <= number <= offers.size { fail NoSuchOffer { number } }
      session.ask(offers[number - 1].changes)
    } else {
      session.say(wish)
    }

    Console.print("\n> {wish}")
    if step.explanation is some(why) { Console.print("Staying put: {why}") }
    for request in step.dropped { Console.print("Had to drop: {request}") }
    print_item(catalog, step.item, step.offers)
    offers = step.offers
  }
}

fn main() {
  wishes = Env.args().map(arg => "{arg}")
  if wishes.is_empty() {
    shop(["cheaper", "1", "lighter", "faster", "faster"])
  } else {
    shop(wishes)
  }
}
