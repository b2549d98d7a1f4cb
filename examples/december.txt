|0000|01122026|31122026|Supermercados Bom Dia|
|0001|0|
|0140|001|Centro|
|0140|002|Praia|
|0140|003|Aeroporto|
|0150|F1|Cerealista Sul|11222333000181|
|0150|F2|Laticinios Serra|44555666000181|
|0190|KG|Quilograma|
|0190|L|Litro|
|0190|UN|Unidade|
|0200|ARROZ|Arroz branco|KG|
|0200|CAFE|Cafe torrado|UN|
|0200|FARINHA|Farinha de trigo|KG|
|0200|LEITE|Leite integral|L|
|0200|PAO|Pao frances|UN|
|0210|FARINHA|0,04|
|0200|SABAO|Sabao em po|UN|
|0990|18|
|C001|0|
|C010|001|
|C100|0|F1|00|881|01122026|200,00|
|C170|ARROZ|40|200,00|1102|7|14,00|
|C190|1102|7,00|200,00|14,00|
|C100|1||00|1001|02122026|34,90|
|C170|ARROZ|2|14,00|5102|7|0,98|
|C170|PAO|10|8,00|5102|7,00|0,56|
|C170|SABAO|1|12,90|5102|18|2,32|
|C190|5102|7,00|22,00|1,54|
|C190|5102|18,00|12,90|2,32|
|C100|1||02|1002|02122026|18,50|
|C170|CAFE|1|18,50|5102|7|1,30|
|C010|002|
|C100|0|F2|00|77|03122026|90,00|
|C170|LEITE|20|90,00|1102|12|10,80|
|C190|1102|12,00|90,00|10,80|
|C100|1||00|2001|04122026|6,00|
|C170|LEITE|1|6,00|5102|12|0,72|
|C190|5102|12,00|6,00|0,72|
|C010|003|
|C100|1||00|3001|05122026|25,80|
|C170|SABAO|2|25,80|5102|18|4,64|
|C190|5102|18,00|25,80|4,64|
|C990|25|
|E001|0|
|E010|001|
|E110|0|7,00|200,00|14,00|
|E110|1|7,00|22,00|1,54|
|E110|1|18,00|12,90|2,32|
|E010|002|
|E110|0|12,00|90,00|10,80|
|E110|1|12,00|6,00|0,72|
|E010|003|
|E110|1|18,00|25,80|4,64|
|E200|0|290,00|24,80|
|E200|1|66,70|9,22|
|E990|13|
|9001|0|
|9900|0000|1|
|9900|0001|1|
|9900|0140|3|
|9900|0150|2|
|9900|0190|3|
|9900|0200|6|
|9900|0210|1|
|9900|0990|1|
|9900|C001|1|
|9900|C010|3|
|9900|C100|6|
|9900|C170|8|
|9900|C190|6|
|9900|C990|1|
|9900|E001|1|
|9900|E010|3|
|9900|E110|6|
|9900|E200|2|
|9900|E990|1|
|9900|9001|1|
|9900|9900|23|
|9900|9990|1|
|9900|9999|1|
|9990|26|
|9999|82|
