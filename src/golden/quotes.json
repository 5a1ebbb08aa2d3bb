{"quotes":[{"number":1,"saved_at":"2027-01-08T03:53:31.302456Z","quote":{"terms":{"hotel":"Hotel Miramar","currency":"EUR","adult_age":18,"seasons":[{"name":"Low","first_night":"2027-04-01","last_night":"2027-05-28"},{"name":"Mid","first_night":"2027-05-29","last_night":"2027-07-09"},{"name":"High","first_night":"2027-07-10","last_night":"2027-08-27"},{"name":"Mid","first_night":"2027-08-28","last_night":"2027-09-24"},{"name":"Low","first_night":"2027-09-25","last_night":"2027-10-31"}],"rooms":[{"name":"Single","available":1,"beds":1,"min_guests":1,"rates":{"Low":{"per_person":48.00,"single_supplement":8.00},"Mid":{"per_person":66.00,"single_supplement":12.00},"High":{"per_person":92.00,"single_supplement":18.00}}},{"name":"Double","available":4,"beds":2,"min_guests":1,"rates":{"Low":{"per_person":48.00,"single_supplement":0.00},"Mid":{"per_person":66.00,"single_supplement":28.00},"High":{"per_person":92.00,"single_supplement":55.00}}},{"name":"Triple","available":2,"beds":3,"min_guests":2,"rates":{"Low":{"per_person":52.00,"single_supplement":0.00},"Mid":{"per_person":71.50,"single_supplement":0.00},"High":{"per_person":99.00,"single_supplement":0.00}}},{"name":"Family","available":1,"beds":5,"min_guests":3,"max_adults":3,"rates":{"Low":{"per_person":59.00,"single_supplement":0.00},"Mid":{"per_person":80.00,"single_supplement":0.00},"High":{"per_person":112.00,"single_supplement":0.00}}}],"child_discounts":[{"name":"Infant","min_age":0,"max_age":1,"percent_off":100,"paying_adults":1},{"name":"Free child place","min_age":2,"max_age":11,"nth_child":1,"percent_off":100,"paying_adults":2,"seasons":["Low"]},{"name":"First child","min_age":2,"max_age":11,"nth_child":1,"percent_off":50,"paying_adults":2},{"name":"Second child","min_age":2,"max_age":11,"nth_child":2,"percent_off":30,"paying_adults":2},{"name":"Teen","min_age":12,"max_age":15,"percent_off":20,"paying_adults":2,"rooms":["Family"]},{"name":"Off-peak child","min_age":2,"max_age":11,"percent_off":15,"paying_adults":1,"seasons":["Low","Mid"]}],"free_night_offers":[{"name":"7 for 6","stay":7,"pay":6,"repeats":true,"with_child_discounts":true},{"name":"4 for 3","stay":4,"pay":3,"repeats":false,"with_child_discounts":false,"seasons":["Low","Mid"]}]},"party":{"travelers":[{"name":"Ann","age":41},{"name":"Bob","age":39},{"name":"Cy","age":11}],"wishes":[]},"stay":{"arrival":"2027-04-01","departure":"2027-04-08"},"arrangements":[{"bookings":[{"room_type":2,"group":7,"bill":{"room":"Triple","guests":[{"name":"Ann","age":41},{"name":"Bob","age":39},{"name":"Cy","age":11}],"charges":[{"stretch":{"season":"Low","first_night":"2027-04-01","nights":7},"fares":[{"price":52.00},{"price":52.00},{"price":0.00,"discount":"Free child place"}],"supplement":0.00,"free_nights":1}],"offer":"7 for 6"}}]},{"bookings":[{"room_type":3,"group":7,"bill":{"room":"Family","guests":[{"name":"Ann","age":41},{"name":"Bob","age":39},{"name":"Cy","age":11}],"charges":[{"stretch":{"season":"Low","first_night":"2027-04-01","nights":7},"fares":[{"price":59.00},{"price":59.00},{"price":0.00,"discount":"Free child place"}],"supplement":0.00,"free_nights":1}],"offer":"7 for 6"}}]},{"bookings":[{"room_type":1,"group":6,"bill":{"room":"Double","guests":[{"name":"Bob","age":39},{"name":"Cy","age":11}],"charges":[{"stretch":{"season":"Low","first_night":"2027-04-01","nights":7},"fares":[{"price":48.00},{"price":40.80,"discount":"Off-peak child"}],"supplement":0.00,"free_nights":1}],"offer":"7 for 6"}},{"room_type":1,"group":1,"bill":{"room":"Double","guests":[{"name":"Ann","age":41}],"charges":[{"stretch":{"season":"Low","first_night":"2027-04-01","nights":7},"fares":[{"price":48.00}],"supplement":0.00,"free_nights":1}],"offer":"7 for 6"}}]},{"bookings":[{"room_type":1,"group":2,"bill":{"room":"Double","guests":[{"name":"Bob","age":39}],"charges":[{"stretch":{"season":"Low","first_night":"2027-04-01","nights":7},"fares":[{"price":48.00}],"supplement":0.00,"free_nights":1}],"offer":"7 for 6"}},{"room_type":2,"group":5,"bill":{"room":"Triple","guests":[{"name":"Ann","age":41},{"name":"Cy","age":11}],"charges":[{"stretch":{"season":"Low","first_night":"2027-04-01","nights":7},"fares":[{"price":52.00},{"price":44.20,"discount":"Off-peak child"}],"supplement":0.00,"free_nights":1}],"offer":"7 for 6"}}]},{"bookings":[{"room_type":0,"group":2,"bill":{"room":"Single","guests":[{"name":"Bob","age":39}],"charges":[{"stretch":{"season":"Low","first_night":"2027-04-01","nights":7},"fares":[{"price":48.00}],"supplement":8.00,"free_nights":1}],"offer":"7 for 6"}},{"room_type":1,"group":5,"bill":{"room":"Double","guests":[{"name":"Ann","age":41},{"name":"Cy","age":11}],"charges":[{"stretch":{"season":"Low","first_night":"2027-04-01","nights":7},"fares":[{"price":48.00},{"price":40.80,"discount":"Off-peak child"}],"supplement":0.00,"free_nights":1}],"offer":"7 for 6"}}]}]}}],"next_number":2}