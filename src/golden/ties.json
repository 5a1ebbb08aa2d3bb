{"quotes":[{"number":1,"saved_at":"2027-01-08T06:42:50.295895Z","quote":{"terms":{"hotel":"Hotel Even","currency":"EUR","adult_age":18,"seasons":[{"name":"May","first_night":"2027-05-29","last_night":"2027-05-31"},{"name":"June","first_night":"2027-06-01","last_night":"2027-06-30"}],"rooms":[{"name":"Suite","available":1,"beds":4,"min_guests":4,"rates":{"May":{"per_person":50.01,"single_supplement":0.00},"June":{"per_person":50.01,"single_supplement":0.00}}},{"name":"Tent","available":1,"beds":4,"min_guests":4,"rates":{"May":{"per_person":0.00,"single_supplement":0.00},"June":{"per_person":0.00,"single_supplement":0.00}}}],"child_discounts":[{"name":"First child","min_age":0,"max_age":11,"nth_child":1,"percent_off":50,"paying_adults":2},{"name":"Half price","min_age":0,"max_age":11,"nth_child":1,"percent_off":50,"paying_adults":1},{"name":"No discount","min_age":0,"max_age":11,"percent_off":0,"paying_adults":1}],"free_night_offers":[{"name":"7 for 6","stay":7,"pay":6,"repeats":true,"with_child_discounts":true},{"name":"6 for 5","stay":6,"pay":5,"repeats":true,"with_child_discounts":true}]},"party":{"travelers":[{"name":"Ann","age":41},{"name":"Bob","age":39},{"name":"Cy","age":6},{"name":"Di","age":6}],"wishes":[]},"stay":{"arrival":"2027-05-29","departure":"2027-06-05"},"arrangements":[{"bookings":[{"room_type":1,"group":15,"bill":{"room":"Tent","guests":[{"name":"Ann","age":41},{"name":"Bob","age":39},{"name":"Cy","age":6},{"name":"Di","age":6}],"charges":[{"stretch":{"season":"May","first_night":"2027-05-29","nights":3},"fares":[{"price":0.00},{"price":0.00},{"price":0.00,"discount":"First child"},{"price":0.00,"discount":"No discount"}],"supplement":0.00,"free_nights":0},{"stretch":{"season":"June","first_night":"2027-06-01","nights":4},"fares":[{"price":0.00},{"price":0.00},{"price":0.00,"discount":"First child"},{"price":0.00,"discount":"No discount"}],"supplement":0.00,"free_nights":0}]}}]},{"bookings":[{"room_type":0,"group":15,"bill":{"room":"Suite","guests":[{"name":"Ann","age":41},{"name":"Bob","age":39},{"name":"Cy","age":6},{"name":"Di","age":6}],"charges":[{"stretch":{"season":"May","first_night":"2027-05-29","nights":3},"fares":[{"price":50.01},{"price":50.01},{"price":25.01,"discount":"First child"},{"price":50.01,"discount":"No discount"}],"supplement":0.00,"free_nights":0},{"stretch":{"season":"June","first_night":"2027-06-01","nights":4},"fares":[{"price":50.01},{"price":50.01},{"price":25.01,"discount":"First child"},{"price":50.01,"discount":"No discount"}],"supplement":0.00,"free_nights":1}],"offer":"7 for 6"}}]}]}}],"next_number":2}