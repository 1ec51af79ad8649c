{"earlier":[{"year":2026,"owner":"Ann","class":"adult_male","earned":0.600000,"tags":1,"had_turn":true},{"year":2026,"owner":"Bo","class":"adult_male","earned":0.150000,"tags":0,"had_turn":false},{"year":2026,"owner":"Di","class":"adult_male","earned":0.250000,"tags":0,"had_turn":false}],"current":{"year":2027,"grouping":{"qualified":[{"holdings":[{"name":"Ash Hill","owner":"Ann","hectares":45.0000,"damaged_hectares":0.0000}]},{"holdings":[{"name":"Birch Bank","owner":"Bo","hectares":14.5000,"damaged_hectares":5.0000},{"name":"Cedar Copse","owner":"Cy","hectares":10.5000,"damaged_hectares":0.0000}]},{"holdings":[{"name":"Dell Wood","owner":"Di","hectares":25.0000,"damaged_hectares":0.0000}]}],"too_small":[{"holdings":[{"name":"Elm Corner","owner":"Ed","hectares":5.0000,"damaged_hectares":0.0000}]}]},"pools":[{"quota":{"class":"adult_male","tags":1,"coveted":true},"shares":[{"seat":{"group":"Ash Hill","owner":"Ann"},"weight":45000000,"earned":0.450000},{"seat":{"group":"Birch Bank","owner":"Bo"},"weight":19500000,"earned":0.195000},{"seat":{"group":"Birch Bank","owner":"Cy"},"weight":10500000,"earned":0.105000},{"seat":{"group":"Dell Wood","owner":"Di"},"weight":25000000,"earned":0.250000}],"tags":[{"holder":{"group":"Dell Wood","owner":"Di"}}]},{"quota":{"class":"adult_female","tags":3,"coveted":false},"shares":[{"seat":{"group":"Ash Hill","owner":"Ann"},"weight":45000000,"earned":1.350000},{"seat":{"group":"Birch Bank","owner":"Bo"},"weight":19500000,"earned":0.585000},{"seat":{"group":"Birch Bank","owner":"Cy"},"weight":10500000,"earned":0.315000},{"seat":{"group":"Dell Wood","owner":"Di"},"weight":25000000,"earned":0.750000}],"tags":[{"holder":{"group":"Ash Hill","owner":"Ann"}},{"holder":{"group":"Birch Bank","owner":"Bo"}},{"holder":{"group":"Dell Wood","owner":"Di"}}]}],"is_reassigned":false}}
