„X7оЃфёЁ”‘y X†Ш]‹§ќчД¤Н1Ф@Cnew@@C204ѓvkЦЧШу@аѓvkЦЧШу}@аѓvkЦЧШу~@аѓvkЦЧШу@аѓvkЦЧШуЂ@аѓvkЦЧШуЃ@аѓvkЦЧШу‚@аѓvkЦЧШуѓ@аѓvkЦЧШу„@аѓvkЦЧШу…@аѓvkЦЧШу†@аѓvkЦЧШу‡@аѓvkЦЧШу€@аѓvkЦЧШу‰@аѓvkЦЧШуЉ@аѓvkЦЧШу‹@аѓvkЦЧШуЊ@аѓvkЦЧШуЌ@аѓvkЦЧШуЋ@аѓvkЦЧШуЏ@аѓvkЦЧШуђ@аѓvkЦЧШу‘@аѓvkЦЧШу’@аѓvkЦЧШу“@аѓvkЦЧШу”@аѓvkЦЧШу•@аѓvkЦЧШу–@аѓvkЦЧШу—@аѓvkЦЧШу@аѓvkЦЧШу™@аѓvkЦЧШуљ@аѓvkЦЧШу›@аѓvkЦЧШуњ@аѓvkЦЧШуќ@аѓvkЦЧШућ@аѓvkЦЧШуџ@аѓvkЦЧШу @аѓvkЦЧШуЎ@аѓvkЦЧШуў@аѓvkЦЧШуЈ@аѓvkЦЧШу¤@аѓvkЦЧШуҐ@аѓvkЦЧШу¦@аѓvkЦЧШу§@аѓvkЦЧШуЁ@аѓvkЦЧШу©@аѓvkЦЧШуЄ@аѓvkЦЧШу«@аѓvkЦЧШу¬@аѓvkЦЧШу­@аѓvkЦЧШу®@аѓvkЦЧШуЇ@аѓvkЦЧШу°@аѓvkЦЧШу±@аѓvkЦЧШуІ@аѓvkЦЧШуі@аѓvkЦЧШуґ@аѓvkЦЧШуµ@аѓvkЦЧШу¶@аѓvkЦЧШу·@аѓvkЦЧШуё@аѓvkЦЧШу№@аѓvkЦЧШує@аѓvkЦЧШу»@аѓvkЦЧШуј@аѓvkЦЧШуЅ@аѓvkЦЧШуѕ@аѓvkЦЧШуї@аѓvkЦЧШуА@аѓvkЦЧШуБ@аѓvkЦЧШуВ@аѓvkЦЧШуГ@аѓvkЦЧШуД@аѓvkЦЧШуЕ@аѓvkЦЧШуЖ@аѓvkЦЧШуЗ@аѓvkЦЧШуИ@аѓvkЦЧШуЙ@аѓvkЦЧШуК@аѓvkЦЧШуЛ@аѓvkЦЧШуМ@аѓvkЦЧШуН@аѓvkЦЧШуО@аѓvkЦЧШуП@аѓvkЦЧШу@аѓvkЦЧШу}d@аѓvkЦЧШу~d@аѓvkЦЧШуd@аѓvkЦЧШуЂd@аѓvkЦЧШуЃd@аѓvkЦЧШу‚d@аѓvkЦЧШуѓd@аѓvkЦЧШу„d@аѓvkЦЧШу…d@аѓvkЦЧШу†d@аѓvkЦЧШу‡d@аѓvkЦЧШу€d@аѓvkЦЧШу‰d@аѓvkЦЧШуЉd@аѓvkЦЧШу‹d@аѓvkЦЧШуЊd@аѓvkЦЧШуЌd@аѓvkЦЧШуЋd@аѓvkЦЧШуЏd@аѓvkЦЧШуђd@аѓvkЦЧШу‘d@аѓvkЦЧШу’d@аѓvkЦЧШу“d@аѓvkЦЧШу”d@аѓvkЦЧШу•d@аѓvkЦЧШу–d@аѓvkЦЧШу—d@аѓvkЦЧШуd@аѓvkЦЧШу™d@аѓvkЦЧШуљd@аѓvkЦЧШу›d@аѓvkЦЧШуњd@аѓvkЦЧШуќd@аѓvkЦЧШућd@аѓvkЦЧШуџd@аѓvkЦЧШу d@аѓvkЦЧШуЎd@аѓvkЦЧШуўd@аѓvkЦЧШуЈd@аѓvkЦЧШу¤d@аѓvkЦЧШуҐd@аѓvkЦЧШу¦d@аѓvkЦЧШу§d@аѓvkЦЧШуЁd@аѓvkЦЧШу©d@аѓvkЦЧШуЄd@аѓvkЦЧШу«d@аѓvkЦЧШу¬d@аѓvkЦЧШу­d@аѓvkЦЧШу®d@аѓvkЦЧШуЇd@аѓvkЦЧШу°d@аѓvkЦЧШу±d@аѓvkЦЧШуІd@аѓvkЦЧШуіd@аѓvkЦЧШуґd@аѓvkЦЧШуµd@аѓvkЦЧШу¶d@аѓvkЦЧШу·d@аѓvkЦЧШуёd@аѓvkЦЧШу№d@аѓvkЦЧШуєd@аѓvkЦЧШу»d@аѓvkЦЧШујd@аѓvkЦЧШуЅd@аѓvkЦЧШуѕd@аѓvkЦЧШуїd@аѓvkЦЧШуАd@аѓvkЦЧШуБd@аѓvkЦЧШуВd@аѓvkЦЧШуГd@аѓvkЦЧШуДd@аѓvkЦЧШуЕd@аѓvkЦЧШуЖd@аѓvkЦЧШуЗd@аѓvkЦЧШуИd@аѓvkЦЧШуЙd@аѓvkЦЧШуКd@аѓvkЦЧШуЛd@аѓvkЦЧШуМd@аѓvkЦЧШуНd@аѓvkЦЧШуОd@аѓvkЦЧШуПd@dhМЎ$vkѓ‡«ЗьъHnXП,3BhМи…E: