{"earlier":[],"current":{"year":2027,"grouping":{"qualified":[{"holdings":[{"name":"Ash","owner":"Ann","hectares":20.0000,"damaged_hectares":0.0000}]},{"holdings":[{"name":"Birch","owner":"Ann","hectares":20.0000,"damaged_hectares":0.0000}]},{"holdings":[{"name":"Cedar","owner":"Ann","hectares":20.0000,"damaged_hectares":0.0000}]},{"holdings":[{"name":"Dell","owner":"Bo","hectares":40.0000,"damaged_hectares":0.0000}]},{"holdings":[{"name":"Elm","owner":"Cy","hectares":40.0000,"damaged_hectares":0.0000}]},{"holdings":[{"name":"Fir","owner":"Di","hectares":40.0000,"damaged_hectares":0.0000}]}],"too_small":[]},"pools":[{"quota":{"class":"adult_female","tags":3,"coveted":false},"shares":[{"seat":{"group":"Ash","owner":"Ann"},"weight":20000000,"earned":0.333333},{"seat":{"group":"Birch","owner":"Ann"},"weight":20000000,"earned":0.333333},{"seat":{"group":"Cedar","owner":"Ann"},"weight":20000000,"earned":0.333333},{"seat":{"group":"Dell","owner":"Bo"},"weight":40000000,"earned":0.666667},{"seat":{"group":"Elm","owner":"Cy"},"weight":40000000,"earned":0.666667},{"seat":{"group":"Fir","owner":"Di"},"weight":40000000,"earned":0.666667}],"tags":[{"holder":{"group":"Dell","owner":"Bo"}},{"holder":{"group":"Elm","owner":"Cy"}},{"holder":{"group":"Fir","owner":"Di"}}]}],"is_reassigned":false,"terms":{"minimum_hectares":20.0000,"borders":[]},"is_spread":false}}
