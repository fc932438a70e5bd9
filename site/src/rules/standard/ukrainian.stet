// The agency's standard wording in Ukrainian.
import ../catalog { Message }
import ../language { Form }

pub table wording(message: Message, form: Form) -> Str {
  :greeting       | _     => `Привіт, {customer}!`
  :menu_title     | _     => `Меню`
  :dish_count     | :one  => `{count} страва`
  :dish_count     | :few  => `{count} страви`
  :dish_count     | :many => `{count} страв`
  :dish_count     | _     => `{count} страви`
  :new_badge      | _     => `Новинка`
  :add_button     | _     => `Додати`
  :basket_title   | _     => `Кошик`
  :account_tab    | _     => `Профіль`
  :basket_count   | :one  => `{count} товар у кошику`
  :basket_count   | :few  => `{count} товари в кошику`
  :basket_count   | :many => `{count} товарів у кошику`
  :basket_count   | _     => `{count} товару в кошику`
  :total_label    | _     => `Разом`
  :pay_button     | _     => `Сплатити {total}`
  :delivery_title | _     => `Доставка`
  :arrival        | _     => `Будемо о {time}`
  :minutes_left   | :one  => `Ще {count} хвилина`
  :minutes_left   | :few  => `Ще {count} хвилини`
  :minutes_left   | :many => `Ще {count} хвилин`
  :minutes_left   | _     => `Ще {count} хвилини`
  :distance       | :one  => `{count} кілометр від вас`
  :distance       | :few  => `{count} кілометри від вас`
  :distance       | :many => `{count} кілометрів від вас`
  :distance       | _     => `{count} кілометра від вас`
  :call_button    | _     => `Зателефонувати кур’єру`
  :loyalty_title  | _     => `Ваші штампи`
  :stamp_count    | :one  => `У вас {count} штамп`
  :stamp_count    | :few  => `У вас {count} штампи`
  :stamp_count    | :many => `У вас {count} штампів`
  :stamp_count    | _     => `У вас {count} штампа`
  :stamps_earned  | :one  => `Отримаєте {count} штамп`
  :stamps_earned  | :few  => `Отримаєте {count} штампи`
  :stamps_earned  | :many => `Отримаєте {count} штампів`
  :stamps_earned  | _     => `Отримаєте {count} штампа`
  :reward_button  | _     => `Отримати винагороду`
  :coupons_title  | _     => `Купони`
  :coupon_count   | :one  => `У вас {count} купон`
  :coupon_count   | :few  => `У вас {count} купони`
  :coupon_count   | :many => `У вас {count} купонів`
  :coupon_count   | _     => `У вас {count} купона`
  :discount       | _     => `Знижка {total}`
  :coupon_code    | _     => `Код: {code}`
  :days_left      | :one  => `Діє ще {count} день`
  :days_left      | :few  => `Діє ще {count} дні`
  :days_left      | :many => `Діє ще {count} днів`
  :days_left      | _     => `Діє ще {count} дня`
  :coupon_button  | _     => `Використати купон`
  :booking_title  | _     => `Бронювання`
  :party          | :one  => `{count} особа о {time}`
  :party          | :few  => `{count} особи о {time}`
  :party          | :many => `{count} осіб о {time}`
  :party          | _     => `{count} особи о {time}`
  :tables_left    | :one  => `Ще {count} вільний столик`
  :tables_left    | :few  => `Ще {count} вільні столики`
  :tables_left    | :many => `Ще {count} вільних столиків`
  :tables_left    | _     => `Ще {count} вільного столика`
  :book_button    | _     => `Забронювати столик`
}
