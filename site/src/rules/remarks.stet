// What the banker says. Each remark names the one place that he's found to differ most.
import ./adult { Place }
import ./inspection { Finding }
import ./verdict { Fit, Standard }

// A remark is in three parts, so that no wording can leave its place out.
pub data Remark { opening: Text, place: Place, closing: Text }

// These run together into the sentence. The middle one is the place, which he stresses.
pub fn Remark.phrases(self) -> [Text; 3] { ["{@opening} ", @place.name, @closing] }

pub fn remark_on(finding: Finding, standard: Standard) -> Remark {
  claim result.place == finding.place

  fit = standard.fit(finding.centimeters())
  (opening, closing) = wording(fit, finding.difference is :lump(_), finding.place)
  Remark { opening, place: finding.place, closing }
}

table wording(fit: Fit, is_lump: Bool, place: Place) -> (Str, Str) {
  :impeccable | _     | _ => ("Impeccable. If pressed, I might mention your", ", but I shan’t be pressed.")
  :passable   | true  | _ => ("A little full about your", ". Still, we’ve all had large lunches.")
  :passable   | false | _ => ("A little slack about your", ". Still, tailors aren’t what they were.")
  :poor       | true  | _ => about_lump(place)
  :poor       | false | _ => about_hollow(place)
}

table about_lump(place: Place) -> (Str, Str) {
  :hat       => ("There is a good deal going on around your", ", sir.")
  :head      => ("Something is crowding your", ". Is it with you?")
  :shoulders => ("Forgive me, but your", " seem to be trying to leave.")
  :chest     => ("Is something nesting in your", "? It just sneezed.")
  :back      => ("I don’t wish to alarm you, but your", " has grown a corner.")
  :stomach   => ("I believe your", " just waved at me, sir.")
  :seat      => ("The bank does not lend to tails. Kindly explain your", ".")
  :knees     => ("How many", " did you declare on the form?")
  :hem       => ("Something is escaping by way of your", ", sir.")
  :feet      => ("One of us should mention your", ". They appear to have other plans.")
  :arm       => ("There is rather more around your", " than is customary.")
  :hand      => ("What is all that beyond your", "? We only require the one.")
}

table about_hollow(place: Place) -> (Str, Str) {
  :hat       => ("I had expected to find your", " over here, sir.")
  :head      => ("I keep addressing the spot where your", " ought to be.")
  :shoulders => ("A mortgage is a heavy burden. Where are your", "?")
  :chest     => ("Do breathe in, sir. Your", " has gone missing.")
  :back      => ("Our borrowers generally have more of a", " than that.")
  :stomach   => ("No man of means has so little", ". Have you eaten?")
  :seat      => ("You seem to have come out without your", ", sir.")
  :knees     => ("Most of our customers keep their", " about here.")
  :hem       => ("Your", " is not where a gentleman would leave it.")
  :feet      => ("I can’t help noticing that your", " have not arrived.")
  :arm       => ("Is the rest of your", " coming separately?")
  :hand      => ("I am waiting for your", ", sir. Adults can usually reach.")
}
