// Guesses a missing Polish form from one that the client has written, by declining the noun that
// follows the count. It knows only the nouns that an ordering app is likely to count.
import unicode
import ./language { Form }

// Each row is one, few, many and other. A feminine noun has a second row for the accusative, as in
// "Masz 1 gwiazdkę".
const declensions: Str = """
  bon bony bonów bonu
  burger burgery burgerów burgera
  danie dania dań dania
  dzień dni dni dnia
  gość goście gości gościa
  gwiazdka gwiazdki gwiazdek gwiazdki
  gwiazdkę gwiazdki gwiazdek gwiazdki
  kawa kawy kaw kawy
  kawę kawy kaw kawy
  kilometr kilometry kilometrów kilometra
  kupon kupony kuponów kuponu
  miejsce miejsca miejsc miejsca
  minuta minuty minut minuty
  minutę minuty minut minuty
  miska miski misek miski
  miskę miski misek miski
  naklejka naklejki naklejek naklejki
  naklejkę naklejki naklejek naklejki
  osoba osoby osób osoby
  osobę osoby osób osoby
  pieczątka pieczątki pieczątek pieczątki
  pieczątkę pieczątki pieczątek pieczątki
  pieróg pierogi pierogów pieroga
  pizza pizze pizz pizzy
  pizzę pizze pizz pizzy
  porcja porcje porcji porcji
  porcję porcje porcji porcji
  potrawa potrawy potraw potrawy
  potrawę potrawy potraw potrawy
  pozycja pozycje pozycji pozycji
  pozycję pozycje pozycji pozycji
  produkt produkty produktów produktu
  przysmak przysmaki przysmaków przysmaku
  punkt punkty punktów punktu
  rabat rabaty rabatów rabatu
  rzecz rzeczy rzeczy rzeczy
  serce serca serc serca
  stempel stemple stempli stempla
  stolik stoliki stolików stolika
  sztuka sztuki sztuk sztuki
  sztukę sztuki sztuk sztuki
  ziarenko ziarenka ziarenek ziarenka
  zniżka zniżki zniżek zniżki
  zniżkę zniżki zniżek zniżki
  """

// These words change with the count too, or put the noun in another case.
const complications: [Str] = [
  "został", "została", "zostało", "zostały", "pozostał", "pozostała", "pozostało", "pozostały",
  "jest", "są", "czeka", "czekają", "dla", "do", "od", "z", "po", "około",
]

// The ways that wording in the form `from` might read in the form `to`.
pub fn guesses(wording: Str, from: Form, to: Form) -> List<Text> {
  (before, some(after)) = wording.cut_text(`{count} `) else return []
  if unicode.lower(before).words().list().any(word => complications.has(word)) { return [] }
  (noun, rest) = unicode.split_prefix_where(after, unicode.is_letter)
  var found = List<Text>()
  for row in declensions.lines() {
    forms = row.words().list()
    if forms[Int(from)] == noun { found.push("{before}\{count} {forms[Int(to)]}{rest}") }
  }

  found
}
