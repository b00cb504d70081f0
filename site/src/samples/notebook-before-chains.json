{"words":[{"title":"thunder","note":"Old English þunre had no d. Slide the nose earlier, so that it shuts while the tongue tip is still up, and the end of the n turns into one.","clips":[{"gesture":"lips_rounded","older":{"start":130,"end":330},"newer":{"start":130,"end":330}},{"gesture":"tip_on_teeth","older":{"start":60,"end":170},"newer":{"start":60,"end":170}},{"gesture":"tip_closed","older":{"start":290,"end":410},"newer":{"start":290,"end":410}},{"gesture":"tip_trilled","older":{"start":410,"end":500},"newer":{"start":410,"end":500}},{"gesture":"high_back","older":{"start":130,"end":330},"newer":{"start":130,"end":330}},{"gesture":"mid_front","older":{"start":460,"end":630},"newer":{"start":460,"end":630}},{"gesture":"nose_open","older":{"start":310,"end":410},"newer":{"start":265,"end":365}},{"gesture":"voiced","older":{"start":170,"end":630},"newer":{"start":170,"end":630}}]},{"title":"impar","note":"Latin in + pār, “unequal”. The lips close early for the p and cover the n. The tongue tip still makes its closure, but nobody can hear it.","clips":[{"gesture":"lips_closed","older":{"start":280,"end":380},"newer":{"start":170,"end":380}},{"gesture":"tip_closed","older":{"start":170,"end":280},"newer":{"start":170,"end":280}},{"gesture":"tip_trilled","older":{"start":540,"end":630},"newer":{"start":540,"end":630}},{"gesture":"high_front","older":{"start":60,"end":210},"newer":{"start":60,"end":210}},{"gesture":"low_central","older":{"start":340,"end":560},"newer":{"start":340,"end":560}},{"gesture":"nose_open","older":{"start":160,"end":280},"newer":{"start":160,"end":280}},{"gesture":"voiced","older":{"start":60,"end":280},"newer":{"start":60,"end":280}},{"gesture":"voiced","older":{"start":380,"end":630},"newer":{"start":380,"end":630}}]},{"title":"bon","note":"In French bon, the nose opens ever earlier while the tongue tip gives up its closure. All that’s left of the n is a nasal vowel.","clips":[{"gesture":"lips_closed","older":{"start":200,"end":300},"newer":{"start":200,"end":300}},{"gesture":"lips_rounded","older":{"start":300,"end":410},"newer":{"start":300,"end":490}},{"gesture":"tip_closed","older":{"start":410,"end":490},"newer":{"start":490,"end":490}},{"gesture":"mid_back","older":{"start":260,"end":410},"newer":{"start":260,"end":490}},{"gesture":"nose_open","older":{"start":400,"end":490},"newer":{"start":300,"end":490}},{"gesture":"voiced","older":{"start":200,"end":490},"newer":{"start":200,"end":490}}]},{"title":"empty","note":"Middle English emti. The nose and the voice switch off for the t before the lips have parted, which leaves a p behind.","clips":[{"gesture":"lips_closed","older":{"start":220,"end":350},"newer":{"start":220,"end":350}},{"gesture":"tip_closed","older":{"start":350,"end":450},"newer":{"start":350,"end":450}},{"gesture":"mid_front","older":{"start":80,"end":260},"newer":{"start":80,"end":260}},{"gesture":"high_front","older":{"start":410,"end":600},"newer":{"start":410,"end":600}},{"gesture":"nose_open","older":{"start":205,"end":350},"newer":{"start":205,"end":300}},{"gesture":"voiced","older":{"start":80,"end":350},"newer":{"start":80,"end":300}},{"gesture":"voiced","older":{"start":450,"end":600},"newer":{"start":450,"end":600}}]},{"title":"otto","note":"Latin octō, “eight”, became Italian otto. The tongue tip closes earlier and earlier, until the k is made entirely behind it.","clips":[{"gesture":"lips_rounded","older":{"start":80,"end":220},"newer":{"start":80,"end":220}},{"gesture":"lips_rounded","older":{"start":410,"end":600},"newer":{"start":410,"end":600}},{"gesture":"tip_closed","older":{"start":330,"end":450},"newer":{"start":220,"end":450}},{"gesture":"back_closed","older":{"start":220,"end":330},"newer":{"start":220,"end":330}},{"gesture":"mid_back","older":{"start":80,"end":220},"newer":{"start":80,"end":220}},{"gesture":"mid_back","older":{"start":410,"end":600},"newer":{"start":410,"end":600}},{"gesture":"voiced","older":{"start":80,"end":220},"newer":{"start":80,"end":220}},{"gesture":"voiced","older":{"start":450,"end":600},"newer":{"start":450,"end":600}}]},{"title":"oro","note":"Latin aurum, “gold”, became Spanish oro. When a and u are made at the same time, the tongue settles between them.","clips":[{"gesture":"lips_rounded","older":{"start":230,"end":320},"newer":{"start":130,"end":320}},{"gesture":"lips_rounded","older":{"start":390,"end":570},"newer":{"start":390,"end":570}},{"gesture":"tip_trilled","older":{"start":320,"end":420},"newer":{"start":320,"end":420}},{"gesture":"low_central","older":{"start":130,"end":230},"newer":{"start":130,"end":320}},{"gesture":"high_back","older":{"start":230,"end":320},"newer":{"start":130,"end":320}},{"gesture":"mid_back","older":{"start":390,"end":570},"newer":{"start":390,"end":570}},{"gesture":"voiced","older":{"start":130,"end":570},"newer":{"start":130,"end":570}}]},{"title":"vida","note":"Late Latin vita, “life”, became Old Spanish vida. The voice carries on from one vowel to the next, straight through the t.","clips":[{"gesture":"lip_on_teeth","older":{"start":100,"end":200},"newer":{"start":100,"end":200}},{"gesture":"tip_closed","older":{"start":340,"end":440},"newer":{"start":340,"end":440}},{"gesture":"high_front","older":{"start":160,"end":380},"newer":{"start":160,"end":380}},{"gesture":"low_central","older":{"start":400,"end":600},"newer":{"start":400,"end":600}},{"gesture":"voiced","older":{"start":100,"end":340},"newer":{"start":100,"end":440}},{"gesture":"voiced","older":{"start":440,"end":600},"newer":{"start":440,"end":600}}]},{"title":"film","note":"In Irish English, film has two syllables. The m comes late, and for a moment the voice sounds through an open mouth.","clips":[{"gesture":"lip_on_teeth","older":{"start":90,"end":190},"newer":{"start":90,"end":190}},{"gesture":"lips_closed","older":{"start":400,"end":530},"newer":{"start":460,"end":590}},{"gesture":"tip_lateral","older":{"start":300,"end":400},"newer":{"start":300,"end":400}},{"gesture":"high_front","older":{"start":160,"end":330},"newer":{"start":160,"end":330}},{"gesture":"nose_open","older":{"start":400,"end":530},"newer":{"start":460,"end":590}},{"gesture":"voiced","older":{"start":190,"end":530},"newer":{"start":190,"end":590}}]},{"title":"amla","note":"","clips":[{"gesture":"low_central","older":{"start":150,"end":250},"newer":{"start":150,"end":250}},{"gesture":"voiced","older":{"start":150,"end":550},"newer":{"start":150,"end":550}},{"gesture":"lips_closed","older":{"start":250,"end":350},"newer":{"start":250,"end":350}},{"gesture":"nose_open","older":{"start":250,"end":350},"newer":{"start":250,"end":300}},{"gesture":"tip_lateral","older":{"start":350,"end":450},"newer":{"start":350,"end":450}},{"gesture":"low_central","older":{"start":450,"end":550},"newer":{"start":450,"end":550}}]}],"open":8,"rows":[{"patterns":[{"only":"lips_closed"},"anything","anything","anything"],"symbols":["p","B","m","m̥"]},{"patterns":["anything",{"only":"tip_closed"},"anything","anything"],"symbols":["t","d","n","n̥"]},{"patterns":[{"only":"lips_rounded"},"anything",{"only":"back_closed"},"anything"],"symbols":["kʷ","gʷ","ŋʷ",""]},{"patterns":["anything","anything",{"only":"back_closed"},"anything"],"symbols":["k","g","ŋ","ŋ̊"]},{"patterns":[{"only":"lip_on_teeth"},"anything","anything","anything"],"symbols":["f","v","ɱ",""]},{"patterns":["anything",{"only":"tip_on_teeth"},"anything","anything"],"symbols":["θ","ð","",""]},{"patterns":["anything",{"only":"tip_grooved"},"anything","anything"],"symbols":["s","z","",""]},{"patterns":["anything",{"only":"tip_domed"},"anything","anything"],"symbols":["ʃ","ʒ","",""]},{"patterns":["anything","anything",{"only":"back_narrow"},"anything"],"symbols":["x","ɣ","",""]},{"patterns":["anything",{"only":"tip_trilled"},"anything","anything"],"symbols":["r̥","r","",""]},{"patterns":["anything",{"only":"tip_lateral"},"anything","anything"],"symbols":["l̥","l","",""]},{"patterns":[{"only":"lips_rounded"},"anything","anything",{"only":"high_front"}],"symbols":["h","y","ỹ",""]},{"patterns":["anything","anything","anything",{"only":"high_front"}],"symbols":["h","i","ĩ",""]},{"patterns":[{"only":"lips_rounded"},"anything","anything",{"only":"high_central"}],"symbols":["h","ʉ","ʉ̃",""]},{"patterns":["anything","anything","anything",{"only":"high_central"}],"symbols":["h","ɨ","ɨ̃",""]},{"patterns":[{"only":"lips_rounded"},"anything","anything",{"only":"high_back"}],"symbols":["h","u","ũ",""]},{"patterns":["anything","anything","anything",{"only":"high_back"}],"symbols":["h","ɯ","ɯ̃",""]},{"patterns":[{"only":"lips_rounded"},"anything","anything",{"only":"mid_front"}],"symbols":["h","ø","ø̃",""]},{"patterns":["anything","anything","anything",{"only":"mid_front"}],"symbols":["h","e","ẽ",""]},{"patterns":[{"only":"lips_rounded"},"anything","anything",{"only":"mid_central"}],"symbols":["h","ɵ","ɵ̃",""]},{"patterns":["anything","anything","anything",{"only":"mid_central"}],"symbols":["h","ə","ə̃",""]},{"patterns":[{"only":"lips_rounded"},"anything","anything",{"only":"mid_back"}],"symbols":["h","o","õ",""]},{"patterns":["anything","anything","anything",{"only":"mid_back"}],"symbols":["h","ɤ","ɤ̃",""]},{"patterns":["anything","anything","anything",{"only":"low_front"}],"symbols":["h","æ","æ̃",""]},{"patterns":["anything","anything","anything",{"only":"low_central"}],"symbols":["h","a","ã",""]},{"patterns":[{"only":"lips_rounded"},"anything","anything",{"only":"low_back"}],"symbols":["h","ɒ","ɒ̃",""]},{"patterns":["anything","anything","anything",{"only":"low_back"}],"symbols":["h","ɑ","ɑ̃",""]},{"patterns":[{"only":"lips_rounded"},"at_rest","at_rest","at_rest"],"symbols":["ʍ","w","w̃",""]},{"patterns":["at_rest","at_rest","at_rest","at_rest"],"symbols":["","ə","ə̃",""]}],"threshold":45}