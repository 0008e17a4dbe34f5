# Panadería La Esperanza. Prices are in pesos.
piece concha: 14.00
piece oreja: 16.00
piece cuernito: 15.00
piece dona: 13.50
piece garibaldi: 19.00
piece polvorón: 11.00
piece mantecada: 12.50
piece pan de muerto: 28.00
piece bolillo: 3.50
piece telera: 4.00
piece café: 30.00
piece atole: 26.00

group sweet roll: concha, oreja, cuernito, dona, garibaldi, polvorón, mantecada
group plain roll: bolillo, telera
group bread: sweet roll, plain roll, pan de muerto
group drink: café, atole

token stamp: kept
token gold star: kept

deal Half a dozen sweet rolls
  take 6 sweet roll
  price 72.00
  earn stamp

deal Coffee with any two pieces
  take café
  take 2 bread
  price 52.00

deal Three conchas for two
  take 2 concha
  take concha: free

deal Ten plain rolls
  take 10 plain roll
  price 30.00
  earn stamp

deal Merienda
  take atole
  take pan de muerto: 25% off

deal Drink at half price
  spend stamp
  take drink: 50% off

deal Regular's reward
  spend 2 stamp
  take sweet roll: free
  earn gold star

deal El pilón
  spend gold star
  take pan de muerto: free
  limit 1
