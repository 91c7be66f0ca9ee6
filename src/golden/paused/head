‚îª”‘y S†Ø]‹§÷Ä¤Í1Ô@@@@@ƒvkÖ×Øó@S†Ø]‹§÷Ä¤Í1Ô@@@@@ƒvkÖ×Øó@S†Ø]‹§÷Ä¤Í1Ô@@@@@ƒvkÖ×Øó@S†Ø]‹§÷Ä¤Í1Ô@@@@@ƒvkÖ×Øó@S†Ø]‹§÷Ä¤Í1Ô@@@@@ƒvkÖ×Øó@S†Ø]‹§÷Ä¤Í1Ô@@@@@ƒvkÖ×Øó@S†Ø]‹§÷Ä¤Í1Ô@@@@@ƒvkÖ×Øó@S†Ø]‹§÷Ä¤Í1Ô@@@@@ƒvkÖ×Øó@JÁ(‚Ã]§fƒvkÖ×Øó@@ƒvkÖ×Øóe@`µÕ„?