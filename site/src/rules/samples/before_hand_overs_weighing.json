{"id":"one","shift":{"sorter":"Bench One","scale":"hundredths","started":"1970-01-01T00:00:00.000Z","parcels":[{"sorting":{"reference":"JWA-1","trays":[{"grade":{"color":"mixed","size":""},"sources":[]},{"grade":{"color":"mixed","size":""},"sources":[0]},{"grade":{"color":"mixed","size":""},"sources":[0]}]},"issued":{"stones":10,"weight":10.000,"scale":"hundredths"},"log":[[1,{"stones":4,"weight":4.000,"scale":"hundredths"}],[2,{"stones":6,"weight":6.000,"scale":"hundredths"}]]}],"stage":"weighing","readings":[{"tray":{"parcel":0,"tray":1},"round":0,"weighing":{"stones":4,"weight":4.000,"scale":"hundredths"},"seal":"S1","at":"1970-01-01T00:00:00.000Z"}],"round":0,"suspected":[],"due":[{"parcel":0,"tray":2}],"changes":[{"tray":{"parcel":0,"tray":1},"reference":"JWA-1","was":{"stones":4,"weight":4.100,"scale":"hundredths"},"fate":{"replaced":{"stones":4,"weight":4.000,"scale":"hundredths"}},"at":"1970-01-01T00:00:00.000Z"}]},"saves":["first"]}
