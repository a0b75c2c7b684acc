// Names for invented people.
import random { Rng }

const women: List<Text> = [
  "Ada", "Aiko", "Amara", "Astrid", "Beatriz", "Carys", "Dalia", "Elena", "Esi", "Farah", "Freya",
  "Grace", "Hana", "Imani", "Inês", "Jia", "Katya", "Leila", "Lucía", "Maeve", "Marta", "Mei",
  "Nadia", "Noor", "Olga", "Priya", "Rosa", "Sana", "Signe", "Tess", "Uma", "Vera", "Wanjiru",
  "Yara", "Zoë",
]

const men: List<Text> = [
  "Anders", "Arjun", "Bruno", "Callum", "Chidi", "Dario", "Dawit", "Emil", "Felix", "Goran", "Hugo",
  "Idris", "Ivan", "Jonas", "Kenji", "Kofi", "Lars", "Luca", "Malik", "Mateo", "Nikhil", "Omar",
  "Owen", "Pavel", "Quentin", "Rafael", "Rui", "Samir", "Sean", "Tariq", "Theo", "Viktor", "Wei",
  "Yusuf", "Zoltán",
]

const families: List<Text> = [
  "Abara", "Alves", "Baptiste", "Berg", "Brandt", "Castillo", "Chen", "Costa", "Dahl", "Demir",
  "Doyle", "Eze", "Ferrari", "Fischer", "Garner", "Haddad", "Holm", "Horvat", "Ibarra", "Ito",
  "Jansen", "Kaya", "Keane", "Kovač", "Laine", "Lindqvist", "Marsh", "Mbeki", "Moreau", "Nair",
  "Novak", "Okafor", "Ortega", "Park", "Petrov", "Quinn", "Rahman", "Reyes", "Sato", "Silva",
  "Tanaka", "Thorne", "Tran", "Ueda", "Varga", "Vidal", "Walsh", "Weiss", "Yilmaz", "Zielinski",
]

// Returns a name that isn't in `taken`, and adds it there.
pub fn invent(edit rng: Rng, edit taken: Set<Text>, is_woman: Bool) -> Text {
  given = if is_woman { women } else { men }
  var number = rng.below(given.size) * families.size + rng.below(families.size)
  loop {
    name = "{given[number / families.size % given.size]} {families[number % families.size]}"
    if not taken.has(name) {
      _ = taken.add(name)
      return name
    }

    // This changes both halves of the name, and comes to every pair in the end.
    number += families.size + 1
  }
}
