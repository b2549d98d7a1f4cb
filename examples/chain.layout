# A small layout in the style of Brazil's SPED registers. README.md explains each kind of line.

record 0000 has FIRST_DAY LAST_DAY COMPANY

# Block 0: the stores, and the definitions that they share.
record 0140 has STORE NAME
  store STORE
record 0150 has CODE NAME CNPJ                # a supplier
  defines CODE
record 0190 has CODE DESCRIPTION              # a unit
  defines CODE
record 0200 has CODE DESCRIPTION UNIT         # a product
  defines CODE
  refers UNIT to 0190
record 0210 under 0200 has PRODUCT QUANTITY   # one of its ingredients
  refers PRODUCT to 0200

# Block C: each store's receipts. OPERATION is 0 for a purchase and 1 for a sale.
record C010 has STORE
  store STORE
record C100 under C010 has OPERATION SUPPLIER STATUS NUMBER DAY TOTAL
  refers SUPPLIER to 0150
  canceled when STATUS is 02 03
record C170 under C100 has PRODUCT QUANTITY AMOUNT CFOP RATE TAX
  refers PRODUCT to 0200
record C190 under C100 has CFOP RATE AMOUNT TAX
  summarizes C170 as CFOP number(RATE) sum(AMOUNT) sum(TAX)

# Block E: the month's tax, for each store and for all of them.
record E010 has STORE
  store STORE
record E110 under E010 has OPERATION RATE AMOUNT TAX
  summarizes C170 as C100.OPERATION number(RATE) sum(AMOUNT) sum(TAX)
record E200 has OPERATION AMOUNT TAX
  summarizes C170 as C100.OPERATION sum(AMOUNT) sum(TAX)
