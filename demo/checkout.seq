# A checkout, with two mistakes for the package to find.
actor Shopper
participant "Web Shop" as Shop

Shopper -> Shop: check out
activate Shop
create Basket
loop each item
  Shop -> Basket: reserve
  Basket --> Shop: reserved
end
Shop -> Bank: charge
alt approved
  Bank --> Shop: receipt
  par
    Shop ->> Warehouse: pack
  and
    Shop ->> Shopper: confirmation
  end
else timed out
  note over Shop, Bank: the charge may still go through
  destroy Basket
end
Shop ->> Basket: empty
Shop --> Shopper: done
deactivate Shop
