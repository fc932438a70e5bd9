// The agency's standard wording in German.
import ../catalog { Message }
import ../language { Form }

pub table wording(message: Message, form: Form) -> Str {
  :greeting       | _    => `Hallo, {customer}!`
  :menu_title     | _    => `Speisekarte`
  :dish_count     | :one => `{count} Gericht`
  :dish_count     | _    => `{count} Gerichte`
  :new_badge      | _    => `Neu`
  :add_button     | _    => `Wählen`
  :basket_title   | _    => `Warenkorb`
  :account_tab    | _    => `Konto`
  :basket_count   | _    => `{count} Artikel im Warenkorb`
  :total_label    | _    => `Gesamt`
  :pay_button     | _    => `{total} bezahlen`
  :delivery_title | _    => `Lieferung`
  :arrival        | _    => `Ankunft um {time}`
  :minutes_left   | :one => `Noch {count} Minute`
  :minutes_left   | _    => `Noch {count} Minuten`
  :distance       | _    => `{count} Kilometer entfernt`
  :call_button    | _    => `Kurier anrufen`
  :loyalty_title  | _    => `Deine Stempel`
  :stamp_count    | _    => `Du hast {count} Stempel`
  :stamps_earned  | _    => `Du bekommst {count} Stempel`
  :reward_button  | _    => `Prämie einlösen`
  :coupons_title  | _    => `Gutscheine`
  :coupon_count   | :one => `Du hast {count} Gutschein`
  :coupon_count   | _    => `Du hast {count} Gutscheine`
  :discount       | _    => `{total} Rabatt`
  :coupon_code    | _    => `Code: {code}`
  :days_left      | :one => `Noch {count} Tag gültig`
  :days_left      | _    => `Noch {count} Tage gültig`
  :coupon_button  | _    => `Gutschein einlösen`
  :booking_title  | _    => `Reservierung`
  :party          | :one => `{count} Person um {time}`
  :party          | _    => `{count} Personen um {time}`
  :tables_left    | :one => `Noch {count} Tisch frei`
  :tables_left    | _    => `Noch {count} Tische frei`
  :book_button    | _    => `Tisch reservieren`
}
