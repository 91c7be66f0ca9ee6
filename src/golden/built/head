‚î·”‘y XC†Ø]‹§÷Ä¤Í1ÔJnew-defectHnew-noteLnew-mechanicJnew-statusHnew-tramƒvkÖ×Øó@àƒvkÖ×Øó@XC†Ø]‹§÷Ä¤Í1ÔJold-defectHold-noteLold-mechanicJold-statusHold-tramƒvkÖ×Øó@@ƒvkÖ×ØódHnew-tramàƒvkÖ×ØódHold-tramàƒvkÖ×ØódHold-tram@ƒvkÖ×ØódHold-tram@ƒvkÖ×ØóeJnew-defectàƒvkÖ×ØóeJold-defectàƒvkÖ×ØóeJold-defect@ƒvkÖ×ØóeJold-defect@ƒvkÖ×ØófJnew-statusàƒvkÖ×ØófJold-statusàƒvkÖ×ØófJold-status@ƒvkÖ×ØófJold-status@ƒvkÖ×ØógLnew-mechanicàƒvkÖ×ØógLold-mechanicàƒvkÖ×ØógLold-mechanic@ƒvkÖ×ØógLold-mechanic@ƒvkÖ×ØóhHnew-noteàƒvkÖ×ØóhHold-noteàƒvkÖ×ØóhHold-note@ƒvkÖ×ØóhHold-note¡$vkƒ‡«Çüúcİ(€8’-'\