// The agency's standard wording in Polish.
import ../catalog { Message }
import ../language { Form }

pub table wording(message: Message, form: Form) -> Str {
  :greeting       | _     => `Cześć, {customer}!`
  :menu_title     | _     => `Menu`
  :dish_count     | :one  => `{count} danie`
  :dish_count     | :few  => `{count} dania`
  :dish_count     | :many => `{count} dań`
  :dish_count     | _     => `{count} dania`
  :new_badge      | _     => `Nowość`
  :add_button     | _     => `Dodaj`
  :basket_title   | _     => `Koszyk`
  :account_tab    | _     => `Konto`
  :basket_count   | :one  => `{count} produkt w koszyku`
  :basket_count   | :few  => `{count} produkty w koszyku`
  :basket_count   | :many => `{count} produktów w koszyku`
  :basket_count   | _     => `{count} produktu w koszyku`
  :total_label    | _     => `Razem`
  :pay_button     | _     => `Zapłać {total}`
  :delivery_title | _     => `Dostawa`
  :arrival        | _     => `Będziemy o {time}`
  :minutes_left   | :one  => `Została {count} minuta`
  :minutes_left   | :few  => `Zostały {count} minuty`
  :minutes_left   | :many => `Zostało {count} minut`
  :minutes_left   | _     => `Zostało {count} minuty`
  :distance       | :one  => `{count} kilometr od Ciebie`
  :distance       | :few  => `{count} kilometry od Ciebie`
  :distance       | :many => `{count} kilometrów od Ciebie`
  :distance       | _     => `{count} kilometra od Ciebie`
  :call_button    | _     => `Zadzwoń do kuriera`
  :loyalty_title  | _     => `Twoje pieczątki`
  :stamp_count    | :one  => `Masz {count} pieczątkę`
  :stamp_count    | :few  => `Masz {count} pieczątki`
  :stamp_count    | :many => `Masz {count} pieczątek`
  :stamp_count    | _     => `Masz {count} pieczątki`
  :stamps_earned  | :one  => `Dostaniesz {count} pieczątkę`
  :stamps_earned  | :few  => `Dostaniesz {count} pieczątki`
  :stamps_earned  | :many => `Dostaniesz {count} pieczątek`
  :stamps_earned  | _     => `Dostaniesz {count} pieczątki`
  :reward_button  | _     => `Odbierz nagrodę`
  :coupons_title  | _     => `Kupony`
  :coupon_count   | :one  => `Masz {count} kupon`
  :coupon_count   | :few  => `Masz {count} kupony`
  :coupon_count   | :many => `Masz {count} kuponów`
  :coupon_count   | _     => `Masz {count} kuponu`
  :discount       | _     => `Zniżka {total}`
  :coupon_code    | _     => `Kod: {code}`
  :days_left      | :one  => `Ważny jeszcze {count} dzień`
  :days_left      | :few  => `Ważny jeszcze {count} dni`
  :days_left      | :many => `Ważny jeszcze {count} dni`
  :days_left      | _     => `Ważny jeszcze {count} dnia`
  :coupon_button  | _     => `Użyj kuponu`
  :booking_title  | _     => `Rezerwacja`
  :party          | :one  => `{count} osoba o {time}`
  :party          | :few  => `{count} osoby o {time}`
  :party          | :many => `{count} osób o {time}`
  :party          | _     => `{count} osoby o {time}`
  :tables_left    | :one  => `Został {count} wolny stolik`
  :tables_left    | :few  => `Zostały {count} wolne stoliki`
  :tables_left    | :many => `Zostało {count} wolnych stolików`
  :tables_left    | _     => `Zostało {count} wolnego stolika`
  :book_button    | _     => `Zarezerwuj stolik`
}
