// The reasons for which the register refuses a change, and what the editor is told of each.
import ./listing { Flaw, Price }

pub type Refusal =
  | gone
  | address_taken(Text)
  | name_taken(Text)
  | reference_taken(reference: Text, address: Text)
  | has_listings(Text)
  | already_ended
  // Another listing's sale had ended this one. These two differ in what the editor is told to do.
  | second_sale_while_up
  | second_sale_after_withdrawal
  // This sale would make another listing's the second.
  | sold_later
  | other_price(Price)
  | same_price
  | flawed(Flaw)

pub fn Refusal.message(self) -> Text {
  match self {
    :gone => "Something that this needs is no longer in the register."
    :address_taken(address) => "{address} is already in the register. Add the listing there, so that its history stays in one place."
    :name_taken(name) => "{name} is already in the register."
    :reference_taken(reference, address) =>
      "A listing of {address} already has the reference {reference}."
    :has_listings(name) => "{name} has listings, and so can't be removed."
    :already_ended => "This listing has already ended."
    :second_sale_while_up => "Another listing's sale had already ended this one. Withdraw it, so that the home isn't sold twice."
    :second_sale_after_withdrawal => "Another listing's sale had already ended this one. Leave it as only withdrawn, so that the home isn't sold twice."
    :sold_later => "This sale would end another listing, which is marked sold on a later day. Remove that sale first, so that the home isn't sold twice."
    :other_price(price) => "Another listing already records this sale at ${price.with_commas()}. One sale can't have two prices, so check which is right."
    :same_price => "The listing was already asking that price."
    :flawed(flaw) => flaw.message
  }
}
