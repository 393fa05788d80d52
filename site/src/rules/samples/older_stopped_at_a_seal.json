{"id":"one","shift":{"sorter":"Bench One","scale":"thousandths","started":"1970-01-01T00:00:00.000Z","parcels":[{"sorting":{"reference":"JWA-1","trays":[{"grade":{"color":"mixed","size":""},"sources":[]},{"grade":{"color":"mixed","size":""},"sources":[0]},{"grade":{"color":"mixed","size":""},"sources":[0]}]},"issued":{"stones":10,"weight":10.000,"scale":"thousandths"},"log":[]}],"stage":"handed_over","readings":[{"tray":{"parcel":0,"tray":1},"round":0,"weighing":{"stones":3,"weight":3.000,"scale":"thousandths"},"seal":"S1","at":"1970-01-01T00:00:00.000Z","by":"sorter"},{"tray":{"parcel":0,"tray":2},"round":0,"weighing":{"stones":6,"weight":6.000,"scale":"thousandths"},"seal":"S2","at":"1970-01-01T00:00:00.000Z","by":"sorter"},{"tray":{"parcel":0,"tray":1},"round":1,"weighing":{"stones":4,"weight":4.000,"scale":"thousandths"},"seal":"S3","at":"1970-01-01T00:00:00.000Z","by":"sorter"}],"round":1,"suspected":[],"due":[],"changes":[],"hand_over":{"cause":"stopped","parcels":[{"sorting":{"reference":"JWA-1","trays":[{"grade":{"color":"mixed","size":""},"sources":[]},{"grade":{"color":"mixed","size":""},"sources":[0]},{"grade":{"color":"mixed","size":""},"sources":[0]}]},"issued":{"stones":10,"weight":10.000,"scale":"thousandths"},"log":[]}]}},"saves":["first"]}
