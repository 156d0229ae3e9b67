parish,year,assessable_income,reason
st-luke,2024,88000,From bank statements
