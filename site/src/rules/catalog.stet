// What the agency's app offers: its features, and the messages that each of them shows.
import json { Json }
import ./language { Form, Language, cldr_form }
import ./template { Placeholder }

pub table Feature | title: Str       | summary: Str {
  ordering        | "Ordering"       | "The menu and the basket. Every app has these."
  delivery        | "Delivery"       | "Customers follow their courier on a map."
  loyalty         | "Loyalty stamps" | "Each order earns stamps toward a reward."
  coupons         | "Coupons"        | "Discount codes that run out."
  booking         | "Table booking"  | "Customers reserve a table."
}

pub Feature is Json

pub table Message | feature: Feature | title: Str              | placeholders: List<Placeholder> {
  greeting        | :ordering        | "Greeting"              | [:customer]
  menu_title      | :ordering        | "Menu title and tab"    | []
  dish_count      | :ordering        | "Dishes on the menu"    | [:count]
  new_badge       | :ordering        | "New dish badge"        | []
  add_button      | :ordering        | "Add button"            | []
  basket_title    | :ordering        | "Basket title and tab"  | []
  account_tab     | :ordering        | "Account tab"           | []
  basket_count    | :ordering        | "Items in the basket"   | [:count]
  total_label     | :ordering        | "Total label"           | []
  pay_button      | :ordering        | "Pay button"            | [:total]
  delivery_title  | :delivery        | "Delivery title"        | []
  arrival         | :delivery        | "Arrival time"          | [:time]
  minutes_left    | :delivery        | "Minutes left"          | [:count]
  distance        | :delivery        | "Courier's distance"    | [:count]
  call_button     | :delivery        | "Call button"           | []
  loyalty_title   | :loyalty         | "Stamps title"          | []
  stamp_count     | :loyalty         | "Stamps collected"      | [:count]
  stamps_earned   | :loyalty         | "Stamps for this order" | [:count]
  reward_button   | :loyalty         | "Reward button"         | []
  coupons_title   | :coupons         | "Coupons title"         | []
  coupon_count    | :coupons         | "Coupons waiting"       | [:count]
  discount        | :coupons         | "Discount"              | [:total]
  coupon_code     | :coupons         | "Coupon code"           | [:code]
  days_left       | :coupons         | "Days left"             | [:count]
  coupon_button   | :coupons         | "Use coupon button"     | []
  booking_title   | :booking         | "Booking title"         | []
  party           | :booking         | "Party and time"        | [:count, :time]
  tables_left     | :booking         | "Free tables"           | [:count]
  book_button     | :booking         | "Book button"           | []
}

pub Message is Json

pub fn Message.is_counted(self) -> Bool { @placeholders.has(:count) }

pub fn Message.has_form(self, language: Language, form: Form) -> Bool {
  // Every message has `other`, and one with a count also has each form that a whole number takes.
  claim result
    == (form == :other
      or (@placeholders.has(:count) and any number: Size { cldr_form(language, number) == form }))

  if @is_counted() { language.has_form(form) } else { form == :other }
}

// One piece of wording: a message, in one language and one plural form.
pub data Line { message: Message, language: Language, form: Form }
pub Line is Json

pub fn Message.lines(self, language: Language) -> List<Line> {
  claim every line: Line {
    result.has(line)
      == (line.message == self and line.language == language and @has_form(language, line.form))
  }

  Form.all
    .filter(form => @has_form(language, form))
    .map(form => Line { message: self, language, form })
}
