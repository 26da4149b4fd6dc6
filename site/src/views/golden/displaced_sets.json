{"album":{"strains":[{"name":"Barn","couple":{"first":{"mating_a":1,"mating_b":1,"pigment":"soot","drip":"runs"},"second":{"mating_a":2,"mating_b":2,"pigment":"woad","drip":"feather"}},"generation":0,"day":1},{"name":"Hedge","couple":{"first":{"mating_a":1,"mating_b":1,"pigment":"soot","drip":"runs"},"second":{"mating_a":2,"mating_b":3,"pigment":"madder","drip":"beads"}},"generation":0,"day":1},{"name":"Stable","couple":{"first":{"mating_a":1,"mating_b":1,"pigment":"soot","drip":"runs"},"second":{"mating_a":3,"mating_b":3,"pigment":"ochre","drip":"spatter"}},"generation":0,"day":1}],"sets":[{"strain":0,"sisters":[{"mating_a":1,"mating_b":1,"pigment":"woad","drip":"feather"},{"mating_a":2,"mating_b":2,"pigment":"woad","drip":"runs"},{"mating_a":1,"mating_b":2,"pigment":"soot","drip":"feather"},{"mating_a":2,"mating_b":1,"pigment":"soot","drip":"runs"}]},{"strain":1,"sisters":[{"mating_a":1,"mating_b":1,"pigment":"madder","drip":"beads"},{"mating_a":1,"mating_b":3,"pigment":"madder","drip":"runs"},{"mating_a":2,"mating_b":1,"pigment":"soot","drip":"beads"},{"mating_a":2,"mating_b":3,"pigment":"soot","drip":"runs"}]},{"strain":2,"sisters":[{"mating_a":1,"mating_b":1,"pigment":"ochre","drip":"spatter"},{"mating_a":3,"mating_b":3,"pigment":"ochre","drip":"runs"},{"mating_a":1,"mating_b":3,"pigment":"soot","drip":"spatter"},{"mating_a":3,"mating_b":1,"pigment":"soot","drip":"runs"}]},{"strain":0,"sisters":[{"mating_a":2,"mating_b":1,"pigment":"soot","drip":"feather"},{"mating_a":1,"mating_b":2,"pigment":"soot","drip":"feather"},{"mating_a":1,"mating_b":2,"pigment":"woad","drip":"runs"},{"mating_a":2,"mating_b":1,"pigment":"woad","drip":"runs"}]},{"strain":2,"sisters":[{"mating_a":1,"mating_b":1,"pigment":"ochre","drip":"spatter"},{"mating_a":1,"mating_b":3,"pigment":"soot","drip":"runs"},{"mating_a":3,"mating_b":1,"pigment":"ochre","drip":"runs"},{"mating_a":3,"mating_b":3,"pigment":"soot","drip":"spatter"}]},{"strain":2,"sisters":[{"mating_a":1,"mating_b":3,"pigment":"soot","drip":"runs"},{"mating_a":3,"mating_b":1,"pigment":"ochre","drip":"spatter"},{"mating_a":3,"mating_b":3,"pigment":"soot","drip":"runs"},{"mating_a":1,"mating_b":1,"pigment":"ochre","drip":"spatter"}]}]},"dishes":[{"colonies":[],"meetings":[],"age":0,"moisture":0},{"colonies":[],"meetings":[],"age":0,"moisture":0},{"colonies":[],"meetings":[],"age":0,"moisture":0}],"results":[],"time":240,"displaced":[[3,0],[4,2],[5,4]],"changes":{"counts":{"0d727d72-9756-410b-a6b0-f928ba512c7f":3}}}
