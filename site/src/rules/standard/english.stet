// The agency's standard wording in English.
import ../catalog { Message }
import ../language { Form }

pub table wording(message: Message, form: Form) -> Str {
  :greeting       | _    => `Hello, {customer}!`
  :menu_title     | _    => `Menu`
  :dish_count     | :one => `{count} dish`
  :dish_count     | _    => `{count} dishes`
  :new_badge      | _    => `New`
  :add_button     | _    => `Add`
  :basket_title   | _    => `Basket`
  :account_tab    | _    => `Account`
  :basket_count   | :one => `{count} item in your basket`
  :basket_count   | _    => `{count} items in your basket`
  :total_label    | _    => `Total`
  :pay_button     | _    => `Pay {total}`
  :delivery_title | _    => `Delivery`
  :arrival        | _    => `Arriving at {time}`
  :minutes_left   | :one => `{count} minute to go`
  :minutes_left   | _    => `{count} minutes to go`
  :distance       | :one => `{count} kilometer away`
  :distance       | _    => `{count} kilometers away`
  :call_button    | _    => `Call the courier`
  :loyalty_title  | _    => `Your stamps`
  :stamp_count    | :one => `You have {count} stamp`
  :stamp_count    | _    => `You have {count} stamps`
  :stamps_earned  | :one => `You’ll earn {count} stamp`
  :stamps_earned  | _    => `You’ll earn {count} stamps`
  :reward_button  | _    => `Claim your reward`
  :coupons_title  | _    => `Coupons`
  :coupon_count   | :one => `You have {count} coupon`
  :coupon_count   | _    => `You have {count} coupons`
  :discount       | _    => `{total} off`
  :coupon_code    | _    => `Code: {code}`
  :days_left      | :one => `Valid for {count} more day`
  :days_left      | _    => `Valid for {count} more days`
  :coupon_button  | _    => `Use coupon`
  :booking_title  | _    => `Book a table`
  :party          | :one => `{count} guest at {time}`
  :party          | _    => `{count} guests at {time}`
  :tables_left    | :one => `{count} table left`
  :tables_left    | _    => `{count} tables left`
  :book_button    | _    => `Book this table`
}
