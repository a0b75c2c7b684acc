// Names for invented people.
import random { Rng }

const women: List<Text> = [
  "Ada", "Aiko", "Amara", "Astrid", "Beatriz", "Carys", "Dalia", "Elena", "Esi", "Farah", "Freya",
  "Grace", "Hana", "Imani", "Inês", "Jia", "Katya", "Leila", "Lucía", "Maeve", "Marta", "Mei",
  "Nadia", "Noor", "Olga", "Priya", "Rosa", "Sana", "Signe", "Tess", "Uma", "Vera", "Wanjiru",
  "Yara", "Zoë",
]

const men: List<Text> = [
  "Anders", "Arjun", "Bruno", "Callum", "Chidi", "Dario", "Dawit", "Emil", "Felix", "Goran", "Hugo",
  "Idris", "Ivan", "Jonas", "Kenji", "Kofi", "Lars", "Luca", "Malik", "Mateo", "Nikhil", "Omar",
  "Owen", "Pavel", "Quentin", "Rafael", "Rui", "Samir", "Sean", "Tariq", "Theo", "Viktor", "Wei",
  "Yusuf", "Zoltán",
]

const families: List<Text> = [
  "Abara", "Alves", "Baptiste", "Berg", "Brandt", "Castillo", "Chen", "Costa", "Dahl", "Demir",
  "Doyle", "Eze", "Ferrari", "Fischer", "Garner", "Haddad", "Holm", "Horvat", "Ibarra", "Ito",
  "Jansen", "Kaya", "Keane", "Kovač", "Laine", "Lindqvist", "Marsh", "Mbeki", "Moreau", "Nair",
  "Novak", "Okafor", "Ortega", "Park", "Petrov", "Quinn", "Rahman", "Reyes", "Sato", "Silva",
  "Tanaka", "Thorne", "Tran", "Ueda", "Varga", "Vidal", "Walsh", "Weiss", "Yilmaz", "Zielinski",
]

pub fn invent(edit rng: Rng, is_woman: Bool) -> Text {
  given = if is_woman { pick(edit rng, women) } else { pick(edit rng, men) }
  "{given} {pick(edit rng, families)}"
}

fn pick(edit rng: Rng, names: [Text]) -> Text { names[rng.below(names.size)] }
